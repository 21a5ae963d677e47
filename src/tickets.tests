import test_tabs { css }
import server/scenarios { becomes_true, wait }
import ./account { joined, signed_in }
import ./grids
import ./main { play }
import ./people { invited }
import ./questions
import ./scenes {
  asked, cast, earn_passes, having_read, pass_draft, replies_seen, return_draft, status_seen,
  submitted,
}

test "an agent submits a draft, rewords it, and rewrites it once it's returned"
    with scenarios, test_tabs {
  set_time_limit(2m)
  play(() => {
    (cy, ann, sam) = cast()
    id = asked(cy)
    (tab, customers) = (ann.open_tab("/inbox/{id}"), cy.open_tab("/questions/{id}"))
    tab.type("Your reply", "No.")
    tab.click("Submit for review")
    expect tab.is_visible("Your draft is waiting for a senior.")
    tab.click("Reword")
    tab.type("Your draft", "No, sorry.")
    tab.click("Save draft")
    expect tab.texts(css(".held .wording")) == ["No, sorry."]

    return_draft(sam, id, "Say why.")
    wait(2s)
    expect tab.texts(css(".wording")) == ["Can you help?", "No, sorry.", "Say why."]
    expect tab.value("Your reply") == "No, sorry."
    expect customers.texts(css(".wording")) == ["Can you help?"]

    tab.type("Your reply", "It's too late.")
    tab.click("Submit for review")
    pass_draft(sam, id, "Good.")
    wait(2s)
    expect tab.texts(css(".reply .wording")) == ["It's too late.", "Good."]
    expect tab.texts(css(".message > .wording"))
      == ["Can you help?", "No, sorry.", "It's too late."]
    expect tab.is_visible("1 of 5 passes in a row") and tab.value("Your reply") == ""
    expect customers.texts(css(".wording")) == ["Can you help?", "It's too late."]
  })
}

test "a trusted agent's reply is sent and counted once, whatever the network does"
    with scenarios, test_tabs {
  set_time_limit(2m)
  play(() => {
    (cy, ann, sam) = cast()
    earn_passes(cy, ann, sam, 5)
    id = asked(cy)
    tab = ann.open_tab("/inbox/{id}")
    tab.type("Your reply", "Done.")
    tab.set_network(each(:ok, :lost_request(1), :lost_reply(1), :repeat(5s)))
    tab.click("Send")
    wait(45s)
    expect replies_seen(cy, id) == ["Done."] and tab.value("Your reply") == ""
    expect tab.is_visible("2 replies before the next spot check")
  })
}

test "a reply goes by the record when it arrives, and not when the button was drawn"
    with scenarios, test_tabs {
  set_time_limit(2m)
  play(() => {
    (cy, ann, sam) = cast()
    (earlier, id) = (asked(cy), asked(cy))
    _ = submitted(ann, earlier)
    earn_passes(cy, ann, sam, 5)
    tab = ann.open_tab("/inbox/{id}")
    tab.type("Your reply", "Done.")
    tab.set_network(:late_request(2s))
    tab.click("Send")
    return_draft(sam, earlier)
    expect becomes_true(10s, () => tab.is_visible("Your draft is waiting for a senior."))
    expect replies_seen(cy, id).is_empty()
  })
}

test "an agent whose colleague gets there first keeps their typing, and can take over"
    with scenarios, test_tabs {
  set_time_limit(2m)
  play(() => {
    (cy, ann, sam) = cast()
    id = asked(cy)
    tab = invited("bo", :agent).0.open_tab("/inbox/{id}")
    tab.type("Your reply", "Mine.")
    _ = submitted(ann, id)
    wait(2s)
    expect tab.is_visible("A colleague's draft is waiting for review.")
    return_draft(sam, id)
    wait(2s)
    expect tab.is_disabled("Submit for review") and tab.texts(css(".wording")) == ["Can you help?"]
    tab.click("Take it over")
    tab.click("Submit for review")
    expect tab.texts(css(".held .wording")) == ["Mine."]
  })
}

test "a senior moves a question, and closes it" with scenarios, test_tabs {
  set_time_limit(2m)
  play(() => {
    (cy, ann, sam) = cast()
    id = asked(cy)
    expect not ann.open_tab("/inbox/{id}").is_visible("Move to a topic")
    tab = sam.open_tab("/inbox/{id}")
    tab.click("Move to a topic")
    tab.click("Delivery")
    expect tab.is_visible("You in Delivery")
    tab.click("Close the question")
    expect status_seen(cy, id) is :closed and not tab.is_visible("Your reply")
  })
}

test "a message that came before Reword was pressed stops the first save"
    with scenarios, test_tabs {
  set_time_limit(2m)
  play(() => {
    (cy, ann, sam) = cast()
    id = asked(cy)
    _ = submitted(ann, id)
    tab = ann.open_tab("/inbox/{id}")
    cy.send(Server.questions.follow_up(id, "And cancel my order."))
    wait(2s)
    tab.click("Reword")
    tab.type("Your draft", "Yes, of course.")
    tab.click("Save draft")
    pass_draft(sam, id)
    expect status_seen(cy, id) is :waiting and replies_seen(cy, id) == ["Of course."]
  })
}

test "an agent's own reply doesn't stop their next one" with scenarios, test_tabs {
  set_time_limit(2m)
  play(() => {
    (cy, ann, sam) = cast()
    earn_passes(cy, ann, sam, 5)
    id = asked(cy)
    tab = ann.open_tab("/inbox/{id}")
    for text in ["I'll look.", "Done."] {
      tab.type("Your reply", text)
      tab.click("Send")
      wait(2s)
    }

    expect replies_seen(cy, id) == ["I'll look.", "Done."]
  })
}

const warning = "Nobody can review this reply. An admin has to add another senior."

test "the only senior is warned before they type, and their reply changes nothing"
    with scenarios, test_tabs {
  set_time_limit(2m)
  play(() => {
    (cy, ann, admin) = (joined("cy"), invited("ann", :agent).0, signed_in("admin"))
    id = asked(cy)
    grid = admin.send(Server.grids.of_agent(none))
    tab = admin.open_tab("/inbox/{id}")
    expect tab.texts(css("form .warning")) == [warning]
    tab.type("Your reply", "Done.")
    tab.click("Submit for review")
    expect tab.texts(css("form [role=alert]")) == [warning] and tab.value("Your reply") == "Done."
    expect tab.is_visible("Needs a reply") and tab.is_visible("Nobody has this yet")
    expect tab.is_visible("Inbox 1") and admin.send(Server.grids.of_agent(none)) == grid

    expect not ann.open_tab("/inbox/{id}").is_visible(warning)
    expect submitted(ann, id) is :review
    expect becomes_true(
      5s,
      () => tab.count(css(".held")) == 1 and tab.count(css(".held .alert")) == 0,
    )
    pass_draft(admin, id)
    expect replies_seen(cy, id) == ["Of course."]
  })
}

test "a draft that loses its reviewer stays held, and only those who may read it are warned"
    with scenarios, test_tabs {
  set_time_limit(2m)
  play(() => {
    (cy, ann, admin) = (joined("cy"), invited("ann", :agent).0, signed_in("admin"))
    (id, (_, sam_id)) = (asked(cy), invited("sam", :senior))
    _ = submitted(admin, id)
    (tab, thread) = (admin.open_tab("/inbox/{id}"), cy.send(Server.questions.thread(id)))
    expect not tab.is_visible(warning)

    admin.send(Server.people.set_disabled(sam_id, true))
    expect becomes_true(5s, () => tab.is_visible(warning))
    expect tab.texts(css(".held .wording")) == ["Of course."]
    anns_tab = ann.open_tab("/inbox/{id}")
    expect anns_tab.texts(css(".alert")) == ["A colleague's draft is waiting for review."]
    expect anns_tab.texts(css(".wording")) == ["Can you help?"]
    expect cy.send(Server.questions.thread(id)) == thread

    admin.send(Server.people.set_disabled(sam_id, false))
    expect becomes_true(5s, () => not tab.is_visible(warning))
    pass_draft(signed_in("sam"), id)
    expect replies_seen(cy, id) == ["Of course."]
  })
}

test "a closed question has a warning only while a draft is held" with scenarios, test_tabs {
  set_time_limit(2m)
  play(() => {
    (cy, admin, (_, sam_id)) = (joined("cy"), signed_in("admin"), invited("sam", :senior))
    (with_draft, without) = (asked(cy), asked(cy))
    _ = submitted(admin, with_draft)
    admin.send(Server.people.set_role(sam_id, :agent))
    for id in [with_draft, without] { cy.send(Server.questions.close(having_read(id, 1))) }
    expect admin.open_tab("/inbox/{with_draft}").is_visible(warning)
    expect not admin.open_tab("/inbox/{without}").is_visible(warning)
  })
}
