import test_tabs { css }
import server/scenarios { anonymous, kill, move_clock, start, wait }
import ./account { joined, signed_in }
import ./main { play }
import ./people { invited }
import ./scenes { add_messages, asked, having_read, signed_cast, status_seen, topic_id }
import ./topics

test "a question is asked once, even if it's sent again after a crash" with scenarios {
  play(() => {
    cy = joined("cy")
    asking = Server.questions.ask(topic_id(cy, "Billing"), "A charge", "Can you help?")
    same_call = cy.with_header("idempotency-key", "k1")
    id = same_call.send(asking)
    kill()
    start([])
    expect same_call.send(asking) == id
    expect cy.send(Server.questions.mine()).size == 1
  })
}

test "a customer closes a question that they've read, and reopens it by writing" with scenarios {
  play(() => {
    cy = joined("cy")
    id = asked(cy)
    cy.send(Server.questions.close(having_read(id, 1)))
    expect status_seen(cy, id) is :closed
    cy.send(Server.questions.follow_up(id, "It's happened again."))
    expect cy.send(Server.questions.close(having_read(id, 1))) fails e
      and e.message.contains("a new message")
    expect status_seen(cy, id) is :waiting
  })
}

test "adding to a question doesn't cost the customer their place in line" with scenarios {
  play(() => {
    cy = joined("cy")
    id = asked(cy)
    since = cy.send(Server.questions.thread(id)).summary.since
    wait(1m)
    cy.send(Server.questions.follow_up(id, "Hello?"))
    expect cy.send(Server.questions.thread(id)).summary.since == since
  })
}

test "a stranger can't read, add to or close someone's question" with scenarios {
  play(() => {
    (id, mal) = (asked(joined("cy")), joined("mal"))
    expect mal.send(Server.questions.mine()).is_empty()
    expect mal.send(Server.questions.thread(id)) fails e and e.kind is :not_found
    expect mal.send(Server.questions.follow_up(id, "Hi")) fails e and e.kind is :not_found
    expect mal.send(Server.questions.close(having_read(id, 1))) fails e and e.kind is :not_found
    expect anonymous().send(Server.questions.thread(id)) fails e and e.kind is :signed_out
  })
}

test "an agent can't get round a review by writing as the customer would" with scenarios {
  play(() => {
    (id, ann) = (asked(joined("cy")), invited("ann", :agent).0)
    expect ann.send(Server.questions.follow_up(id, "Hi")) fails e and e.kind is :not_found
  })
}

test "a retired topic takes no new questions" with scenarios, test_tabs {
  play(() => {
    cy = joined("cy")
    signed_in("admin").send(Server.topics.set_retired(topic_id(cy, "Billing"), true))
    expect asked(cy) fails e and e.message.contains("Choose another")
    expect not cy.open_tab("/").has_text(css(".topic-choices"), "Billing")
  })
}

test "a customer's 51st message in a day is refused" with scenarios {
  play(() => {
    cy = joined("cy")
    add_messages(cy, asked(cy), 49)
    expect asked(cy) fails e and e.kind is :invalid
  })
}

test "a customer's 201st message on a question is refused" with scenarios {
  set_time_limit(2m)
  play(() => {
    cy = joined("cy")
    id = asked(cy)
    for count in [49, 50, 50, 50] {
      add_messages(cy, id, count)
      move_clock(24h)
    }

    expect add_messages(cy, id, 1) fails e and e.kind is :invalid
  })
}

// ## Through the page

test "a customer asks, adds to and closes a question" with scenarios, test_tabs {
  play(() => {
    cy = joined("cy")
    tab = cy.open_tab("/")
    expect tab.is_visible("You haven't asked anything yet.")
    tab.click(css(".topic-choices label:nth-of-type(2) input"))
    tab.type("Subject", "A late parcel")
    tab.type("Your question", " ")
    tab.click("Send question")
    expect tab.is_visible("Write something, in up to 5,000 characters.")
    tab.type("Your question", "Where is it?")
    tab.click("Send question")
    expect tab.has_text(css("hgroup"), "Delivery") and tab.is_visible("With our team")

    tab.type("Add a message", "It has just come.")
    tab.click("Send")
    expect tab.texts(css(".wording")) == ["Where is it?", "It has just come."]
    tab.click("This is solved")

    _ = asked(cy)
    tab.click("Your questions")
    expect tab.texts(css("li a")) == ["A charge", "A late parcel"]
    expect tab.texts(css("li .badge")) == ["With our team", "Closed"]
  })
}

test "a customer at the wrong address is told why, and is led back" with scenarios, test_tabs {
  set_time_limit(2m)
  (address, reason) = each(
    ("/nowhere", "There's nothing at this address."),
    ("/inbox", "That's only for the help desk's agents."),
    ("/questions/none", "We couldn't find that question."),
  )
  play(() => {
    tab = signed_cast().0.open_tab(address)
    expect tab.texts(css("h1")) == [reason]
    tab.click("Back to the help desk")
    expect tab.texts(css("h1")) == ["How can we help?"] and tab.address() == "/questions"
  })
}
