// A change that comes during a visit to a screen stops the next press there, once.
import test_tabs { BrowserTab, css, role }
import server/scenarios { TestClient, wait }
import ../share/trust { Standing }
import ./account { sign_in_by_form, signed_in }
import ./grids
import ./main { play }
import ./questions
import ./scenes {
  about_a_message, about_the_wording, add_messages, asked, billing_tile, end_session, is_told,
  replies_seen, reword_draft, signed_cast, status_seen, submitted,
}
import ./tickets

fn delivery_standing(agent: TestClient) -> Standing {
  agent.send(Server.grids.of_agent(none)).tiles[1].standing
}

test "Pass is stopped once if the draft is reworded while its reviewer signs in again"
    with scenarios, test_tabs {
  set_time_limit(2m)
  play(() => {
    (cy, ann, sam) = signed_cast()
    id = asked(cy, "Delivery")
    _ = submitted(ann, id)
    tab = sam.open_tab("/review")
    tab.click("Read the next draft")
    tab.type("Private comment", "Good.")
    end_session(tab, "sam")
    reword_draft(ann, id, "Go away.")
    sign_in_by_form(tab, "sam", "a-password")
    wait(2s)

    tab.click("Pass and send")
    expect replies_seen(cy, id).is_empty() and delivery_standing(ann) == :learning(0)
    expect is_told(tab, about_the_wording) and tab.value("Private comment") == "Good."
    tab.click("Pass and send")
    expect replies_seen(cy, id) == ["Go away.\n\nAnn"] and delivery_standing(ann) == :learning(1)
  })
}

type Connection = fast | slow | down

fn go_back(tab: BrowserTab, connection: Connection) {
  match connection {
    :fast => {}
    :slow => tab.set_network(:late_reply(3s), only: "/_calls/tickets/open")
    :down => tab.set_network(:offline)
  }

  tab.back()
  wait(20s)
  tab.set_network(:ok)
  wait(20s)
}

test "a review is stopped once if the draft was reworded before Back or a reload"
    with scenarios, test_tabs {
  set_time_limit(5m)
  links: List<Text> = ["Review 1", "Inbox", "Team", "A charge"]
  detours = links.flat_map(link => Connection.all.map(line => some((copy link, line))))
  (detour, button) = (each(detours + [none]), each("Pass and send", "Return"))
  play(() => {
    (cy, ann, sam) = signed_cast()
    id = asked(cy, "Delivery")
    _ = submitted(ann, id)
    tab = sam.open_tab("/review")
    tab.click("Read the next draft")
    if detour is some((link, _)) { tab.click(role(:link, link)) }
    reword_draft(ann, id, "Go away.")
    if detour is some((_, connection)) { go_back(tab, connection) } else { tab.reload() }
    expect tab.texts(css(".held > .wording")) == ["Go away. Ann"]

    if button == "Return" { tab.type("Private comment", "No.") }
    tab.click(button)
    expect sam.send(Server.tickets.open(id)).held is not none
    expect is_told(tab, about_the_wording)
    tab.click(button)
    expect sam.send(Server.tickets.open(id)).held is none
    expect replies_seen(cy, id).join("")
      == (if button == "Return" { "" } else { "Go away.\n\nAnn" })
  })
}

type Arrival = while_away | before_leaving | before_a_reload | while_signing_in

test "Send is stopped once if the customer wrote after the reply was typed"
    with scenarios, test_tabs {
  set_time_limit(3m)
  arrival = each(Arrival.all)
  play(() => {
    (cy, ann, _) = signed_cast()
    id = asked(cy)
    tab = ann.open_tab("/inbox/{id}")
    tab.type("Your reply", "Refunded.")
    if arrival is :while_away { tab.click("Change your signature") }
    if arrival is :while_signing_in { end_session(tab, "ann") }
    cy.send(Server.questions.follow_up(id, "Don't refund!"))
    wait(2s)
    match arrival {
      :while_away => tab.back()
      :before_leaving => {
        tab.click("Change your signature")
        tab.back()
      }
      :before_a_reload => tab.reload()
      :while_signing_in => sign_in_by_form(tab, "ann", "a-password")
    }

    wait(2s)
    tab.click("Send")
    expect replies_seen(cy, id).is_empty() and status_seen(cy, id) is :waiting
    expect is_told(tab, about_a_message) and tab.value("Your reply") == "Refunded."
    expect billing_tile(signed_in("ann")).standing == :trusted(0)
    tab.click("Send")
    expect replies_seen(cy, id) == ["Refunded.\n\nAnn"] and status_seen(cy, id) is :answered
  })
}

test "taking a question on or over doesn't cancel the stop, however much later it is"
    with scenarios, test_tabs {
  set_time_limit(5m)
  (delay, button) = (each(11m, 3h, 9m), each("Take it on", "Take it over"))
  play(() => {
    (cy, ann, sam) = signed_cast()
    id = asked(cy)
    if button == "Take it over" { sam.open_tab("/inbox/{id}").click("Take it on") }
    tab = ann.open_tab("/inbox/{id}")
    tab.type("Your reply", "Refunded.")
    cy.send(Server.questions.follow_up(id, "Don't refund!"))
    wait(delay)
    tab.click(button)
    expect tab.is_visible("You're working on this")

    tab.click("Send")
    expect replies_seen(cy, id).is_empty() and is_told(tab, about_a_message)
    tab.click("Send")
    expect replies_seen(cy, id) == ["Refunded.\n\nAnn"]
  })
}

test "moving a question doesn't cancel the stop on closing it" with scenarios, test_tabs {
  set_time_limit(2m)
  play(() => {
    (cy, _, sam) = signed_cast()
    id = asked(cy)
    tab = sam.open_tab("/inbox/{id}")
    cy.send(Server.questions.follow_up(id, "Don't refund!"))
    wait(11m)
    tab.click("Move to a topic")
    tab.click("Delivery")
    expect cy.send(Server.questions.thread(id)).summary.topic == "Delivery"

    tab.click("Close the question")
    expect status_seen(cy, id) is :waiting and is_told(tab, about_a_message)
    tab.click("Close the question")
    expect status_seen(cy, id) is :closed
  })
}

test "nothing is stopped if nobody else has changed anything" with scenarios, test_tabs {
  set_time_limit(2m)
  play(() => {
    (cy, ann, sam) = signed_cast()
    id = asked(cy)
    tab = ann.open_tab("/inbox/{id}")
    tab.type("Your reply", "Refunded.")
    tab.click("Change your signature")
    tab.back()
    tab.reload()
    tab.click("Send")
    tab.reload()
    tab.type("Your reply", "Anything else?")
    tab.click("Send")
    expect replies_seen(cy, id) == ["Refunded.\n\nAnn", "Anything else?\n\nAnn"]

    held_id = asked(cy, "Delivery")
    _ = submitted(ann, held_id)
    reword_draft(ann, held_id, "Yes.")
    sams_tab = sam.open_tab("/review/{held_id}/0")
    sams_tab.reload()
    sams_tab.click("Pass and send")
    expect replies_seen(cy, held_id) == ["Yes.\n\nAnn"]
  })
}

// ## Around the stop

// Ann has typed "Refunded." in a question in Billing.
fn about_to_refund(
  cy: TestClient,
  ann: TestClient,
  is_storage_full: Bool = false,
) -> (Text, BrowserTab) {
  id = asked(cy)
  tab = ann.open_tab("/inbox")
  tab.set_storage_full(is_storage_full)
  tab.click("A charge")
  tab.type("Your reply", "Refunded.")
  (id, tab)
}

type Mishap = double_click | lost_refusal | outage | blank_box | full_storage | sign_out

test "no mishap lets a reply past the stop, or has it stopped twice" with scenarios, test_tabs {
  set_time_limit(5m)
  mishap = each(Mishap.all)
  play(() => {
    (cy, ann, _) = signed_cast()
    (id, tab) = about_to_refund(cy, ann, is_storage_full: mishap is :full_storage)
    cy.send(Server.questions.follow_up(id, "Don't refund!"))
    wait(2s)
    match mishap {
      :double_click => {}
      :lost_refusal => tab.set_network(:lost_reply(1))
      :outage => {
        tab.set_network(:offline)
        tab.click("Send")
        wait(1m)
        tab.set_network(:ok)
        wait(1m)
      }
      :blank_box => {
        tab.type("Your reply", " ")
        tab.click("Send")
        tab.type("Your reply", "Refunded.")
      }
      :full_storage => {
        tab.click("Change your signature")
        tab.back()
      }
      :sign_out => {
        tab.click("Change your signature")
        tab.click("Sign out")
        sign_in_by_form(tab, "ann", "a-password")
        tab.back()
        wait(2s)
        tab.type("Your reply", "Refunded.")
      }
    }

    if mishap is :double_click { tab.double_click("Send") } else { tab.click("Send") }
    wait(5s)
    expect replies_seen(cy, id).is_empty()
    expect is_told(tab, about_a_message) and tab.is_visible("Don't refund!")
    if mishap is not :full_storage { tab.reload() }
    tab.click("Send")
    expect replies_seen(cy, id) == ["Refunded.\n\nAnn"]
  })
}

test "a press on the old wording that Back shows is the one that's stopped"
    with scenarios, test_tabs {
  set_time_limit(2m)
  play(() => {
    (cy, ann, sam) = signed_cast()
    id = asked(cy, "Delivery")
    _ = submitted(ann, id)
    tab = sam.open_tab("/review")
    tab.click("Read the next draft")
    tab.click("Review 1")
    tab.set_network(:offline)
    reword_draft(ann, id, "Go away.")
    tab.back()
    wait(1s)
    expect tab.texts(css(".held > .wording")) == ["Of course. Ann"]
    tab.click("Pass and send")
    tab.set_network(:ok)
    wait(20s)
    expect replies_seen(cy, id).is_empty() and is_told(tab, about_the_wording)
    tab.click("Pass and send")
    expect replies_seen(cy, id) == ["Go away.\n\nAnn"]
  })
}

test "a stop has the server's own words if the page can't find out what has changed"
    with scenarios, test_tabs {
  set_time_limit(2m)
  (is_reworded, words) = each(
    (true, "This draft has been reworded since you read it. Read it again before you decide."),
    (false, "The customer has written again. Read their message before you decide."),
  )
  play(() => {
    (cy, ann, sam) = signed_cast()
    id = asked(cy, "Delivery")
    _ = submitted(ann, id)
    tab = sam.open_tab("/review/{id}/0")
    tab.set_network(:lost_request(100), only: "/_calls/tickets/open")
    if is_reworded { reword_draft(ann, id, "Go away.") } else { add_messages(cy, id, 1) }
    tab.click("Pass and send")
    wait(40s)
    expect is_told(tab, words) and replies_seen(cy, id).is_empty()
  })
}

test "a message that overtakes a press stops that one, and not the next" with scenarios, test_tabs {
  set_time_limit(2m)
  play(() => {
    (cy, ann, _) = signed_cast()
    (id, tab) = about_to_refund(cy, ann)
    tab.set_network(:lost_request(1))
    tab.click("Send")
    cy.send(Server.questions.follow_up(id, "Don't refund!"))
    wait(5s)
    expect replies_seen(cy, id).is_empty() and is_told(tab, about_a_message)
    tab.click("Send")
    expect replies_seen(cy, id) == ["Refunded.\n\nAnn"]
  })
}

test "another message after a stop stops the next press too" with scenarios, test_tabs {
  set_time_limit(2m)
  play(() => {
    (cy, ann, _) = signed_cast()
    (id, tab) = about_to_refund(cy, ann)
    for _ in 0..2 {
      cy.send(Server.questions.follow_up(id, "Don't refund!"))
      wait(2s)
      tab.click("Send")
      expect replies_seen(cy, id).is_empty() and is_told(tab, about_a_message)
    }

    tab.click("Send")
    expect replies_seen(cy, id) == ["Refunded.\n\nAnn"]
  })
}

test "words that were sent or erased don't keep a visit going" with scenarios, test_tabs {
  set_time_limit(2m)
  is_sent = each(false, true)
  play(() => {
    (cy, ann, _) = signed_cast()
    (id, tab) = about_to_refund(cy, ann)
    if is_sent { tab.click("Send") } else { tab.type("Your reply", "") }
    tab.click("Back to the inbox")
    cy.send(Server.questions.follow_up(id, "And this."))
    wait(2s)
    tab.click("A charge")
    tab.type("Your reply", "That too.")
    tab.click("Send")
    expect replies_seen(cy, id).last() == "That too.\n\nAnn"
  })
}

test "a pass is a new message for the draft's author, and not for its reviewer"
    with scenarios, test_tabs {
  set_time_limit(2m)
  play(() => {
    (cy, ann, sam) = signed_cast()
    id = asked(cy, "Delivery")
    _ = submitted(ann, id)
    (anns_tab, sams_tab) = (ann.open_tab("/inbox/{id}"), sam.open_tab("/inbox/{id}"))
    sams_tab.click("Review this draft")
    sams_tab.click("Pass and send")
    wait(2s)
    anns_tab.type("Your reply", "Anything else?")
    anns_tab.click("Submit for review")
    expect is_told(anns_tab, about_a_message)

    sams_tab.back()
    sams_tab.click("Close the question")
    expect status_seen(cy, id) is :closed
  })
}

test "whoever uses the tab next has a visit of their own" with scenarios, test_tabs {
  set_time_limit(2m)
  play(() => {
    (cy, ann, _) = signed_cast()
    (id, tab) = about_to_refund(cy, ann)
    tab.click("Send")
    tab.click("Sign out")
    sign_in_by_form(tab, "sam", "a-password")
    tab.visit("/inbox/{id}")
    tab.click("Close the question")
    expect status_seen(cy, id) is :closed
  })
}
