import test_tabs { css }
import server/scenarios { kill, start, wait }
import ./account { signed_in }
import ./main { play }
import ./people { invited }
import ./questions
import ./scenes {
  Delay, asked, cast, earn_passes, having_read, pass_draft, race, reading, replies_seen,
  return_draft, reword_draft, status_seen, submitted,
}

test "five passes earn one agent the send button in one topic, and it outlasts a crash"
    with scenarios {
  play(() => {
    (cy, ann, sam) = cast()
    earn_passes(cy, ann, sam, 5)
    expect submitted(ann, asked(cy, "Delivery")) is :review
    expect submitted(sam, asked(cy)) is :review
    for number in 1..=8 {
      if number == 3 {
        kill()
        start([])
      }

      id = asked(cy)
      is_fourth = number is 4 | 8
      expect submitted(ann, id) == (if is_fourth { Route.spot_check } else { Route.straight_out })
      expect replies_seen(cy, id).size == (if is_fourth { 0 } else { 1 })
    }
  })
}

test "a return starts the count again, whether or not the agent was trusted" with scenarios {
  was_trusted = each(false, true)
  play(() => {
    (cy, ann, sam) = cast()
    earn_passes(cy, ann, sam, if was_trusted { 5 } else { 4 })
    if was_trusted {
      for _ in 0..3 { _ = submitted(ann, asked(cy)) }
    }

    id = asked(cy)
    _ = submitted(ann, id)
    return_draft(sam, id)
    expect replies_seen(cy, id).is_empty() and status_seen(cy, id) is :waiting
    earn_passes(cy, ann, sam, 5)
    expect submitted(ann, asked(cy)) is :straight_out
  })
}

test "a draft stays held even if its author earns trust meanwhile" with scenarios {
  play(() => {
    (cy, ann, sam) = cast()
    id = asked(cy)
    _ = submitted(ann, id)
    earn_passes(cy, ann, sam, 5)
    expect submitted(ann, id, "Another try.") fails e and e.message.contains("already waiting")
    expect replies_seen(cy, id).is_empty()
    pass_draft(sam, id)
    expect replies_seen(cy, id) == ["Of course."] and status_seen(cy, id) is :answered
  })
}

test "only another senior reviews a draft, and a return needs a comment" with scenarios {
  play(() => {
    (cy, ann, sam) = cast()
    (id, admin) = (asked(cy), signed_in("admin"))
    _ = submitted(sam, id)
    expect sam.send(Server.reviews.queue()).is_empty()
    seen = reading(admin, id)
    for person in [cy, ann, sam] {
      expect person.send(Server.reviews.pass(seen, "")) fails e and e.kind is :forbidden
      expect person.send(Server.reviews.send_back(seen, "No.")) fails e and e.kind is :forbidden
    }

    expect admin.send(Server.reviews.send_back(seen, " ")) fails e and e.field == "comment"
  })
}

test "of two seniors who decide at once, the second is told what the first did" (delays: [Delay; 2])
    with scenarios {
  play(() => {
    (cy, ann, sam) = cast()
    id = asked(cy)
    _ = submitted(ann, id)
    seen = reading(sam, id)
    passing = sam.new_call(Server.reviews.pass(seen, ""))
    returning = signed_in("admin").new_call(Server.reviews.send_back(seen, "No."))
    answers = race([passing, returning], delays)
    expect answers.count(answer => answer.status() == 200) == 1
    if answers[0].status() == 200 {
      expect answers[1].contains("sam has already passed") and replies_seen(cy, id).size == 1
    } else {
      expect answers[0].contains("Admin has already returned") and replies_seen(cy, id).is_empty()
    }
  })
}

test "a pass is sent and counted once, even if the server crashes or its disk fails"
    with scenarios {
  set_time_limit(5m)
  play(() => {
    (cy, ann, sam) = cast()
    id = asked(cy)
    _ = submitted(ann, id)
    passing = Server.reviews.pass(reading(sam, id), "")
    same_call = sam.with_header("idempotency-key", "k1")
    _ = simulate(() => same_call.post_call(passing))
    same_call.send(passing)
    expect replies_seen(cy, id) == ["Of course."]
    earn_passes(cy, ann, sam, 4)
    expect submitted(ann, asked(cy)) is :straight_out
  })
}

test "a message that comes while a draft is held has to be read, and still needs an answer"
    with scenarios {
  play(() => {
    (cy, ann, sam) = cast()
    id = asked(cy)
    _ = submitted(ann, id)
    seen = reading(sam, id)
    cy.send(Server.questions.follow_up(id, "One more thing."))
    expect sam.send(Server.reviews.pass(seen, "")) fails e and e.message.contains("written again")
    pass_draft(sam, id)
    expect replies_seen(cy, id).size == 1 and status_seen(cy, id) is :waiting
  })
}

test "a draft can be passed after the customer has closed the question" with scenarios {
  play(() => {
    (cy, ann, sam) = cast()
    id = asked(cy)
    _ = submitted(ann, id)
    cy.send(Server.questions.close(having_read(id, 1)))
    pass_draft(sam, id)
    expect replies_seen(cy, id).size == 1 and status_seen(cy, id) is :closed
  })
}

// ## Through the page

test "a senior works through the queue, oldest draft first" with scenarios, test_tabs {
  set_time_limit(2m)
  play(() => {
    ((cy, ann, sam), bo) = (cast(), invited("bo", :agent).0)
    earn_passes(cy, ann, sam, 4)
    earn_passes(cy, bo, sam, 5)
    for _ in 0..3 { _ = submitted(bo, asked(cy)) }
    (third, second) = (asked(cy, "Delivery", "Third"), asked(cy, subject: "Second"))
    first = asked(cy, subject: "First")
    for (agent, id) in [(copy ann, copy first), (bo, copy second), (copy ann, third)] {
      _ = submitted(agent, id)
      wait(1m)
    }

    tab = sam.open_tab("/review")
    expect tab.is_visible("3 drafts are waiting for you.") and tab.is_visible("Review 3")
    expect tab.texts(css(".queue strong")) == ["First", "Second", "Third"]
    expect tab.texts(css(".queue small span"))
      == ["ann · Billing", "bo · Billing", "ann · Delivery"]
    expect tab.texts(css(".queue .badge")) == ["Spot check"]

    tab.click("Read the next draft")
    expect tab.is_visible("A pass earns ann the send button in Billing.")
    tab.click("Pass and send")
    expect replies_seen(cy, first) == ["Of course."]

    tab.click("Read the next draft")
    expect tab.is_visible("bo is trusted in Billing. A return would take that away.")
    tab.click("Return")
    expect tab.is_visible("Say what should change, so that they can put it right.")
    tab.type("Private comment", "x".repeat(2_001))
    tab.click("Return")
    expect tab.is_visible("Keep the comment to 2,000 characters.")
    tab.type("Private comment", "Too short.")
    tab.click("Return")
    expect replies_seen(cy, second).is_empty()

    tab.click("Read the next draft")
    expect tab.is_visible("A pass makes it 1 of 5 for ann in Delivery.")
    expect tab.value("Private comment") == ""
    tab.click("Pass and send")
    expect tab.is_visible("You're all caught up.")
  })
}

test "Pass is stopped once if the wording changes under the reviewer's eyes"
    with scenarios, test_tabs {
  set_time_limit(2m)
  play(() => {
    (cy, ann, sam) = cast()
    id = asked(cy)
    _ = submitted(ann, id)
    tab = sam.open_tab("/inbox/{id}")
    tab.click("Review this draft")
    reword_draft(ann, id, "Of course not.")
    wait(5s)
    expect tab.texts(css(".held > .wording")) == ["Of course not."]
    tab.click("Pass and send")
    expect tab.has_text(css("body"), "has changed since") and replies_seen(cy, id).is_empty()
    tab.click("Pass and send")
    expect replies_seen(cy, id) == ["Of course not."]
  })
}

test "a rewrite has to be opened afresh, and shows what has changed" with scenarios, test_tabs {
  set_time_limit(2m)
  play(() => {
    (cy, ann, sam) = cast()
    id = asked(cy)
    _ = submitted(ann, id, "It comes on Monday.")
    tab = sam.open_tab("/review/{id}/0")
    return_draft(signed_in("admin"), id)
    _ = submitted(ann, id, "It comes on Friday.")
    wait(5s)
    expect not tab.is_visible("Pass and send") and tab.is_visible("Returned by Admin")
    tab.click("Read the next draft")
    tab.click("What's changed since it was returned")
    expect tab.has_text(css("del"), "Monday") and tab.has_text(css("ins"), "Friday")
  })
}
