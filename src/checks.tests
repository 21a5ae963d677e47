import test_tabs { css }
import server/scenarios { checkpoint, move_clock, wait }
import ../share/trust { Standing }
import ./grids
import ./main { play }
import ./people { invited }
import ./questions
import ./scenes {
  Delay, asked, billing_tile, cast, drop_reply_correction, earn_passes, flag_reply, having_read,
  mark_reply_fine, move_question, pass_draft, race, replies_seen, return_draft, sent_straight,
  status_seen, submitted, trusted_cast,
}
import ./triage

test "a reply that's marked Fine says so to its author, and changes no standing"
    with scenarios, test_tabs {
  set_time_limit(2m)
  play(() => {
    ((cy, ann, sam), bo) = (trusted_cast(), invited("bo", :agent).0)
    (a, _, _) = (sent_straight(cy, ann), sent_straight(cy, ann), sent_straight(cy, ann))
    expect submitted(ann, asked(cy)) is :spot_check
    mark_reply_fine(sam, a, "Nicely put.")

    tab = ann.open_tab("/inbox/{a}")
    for screen in ["/inbox/{a}", "/trust"] {
      tab.visit(screen)
      expect tab.texts(css(".verdict strong")) == ["Marked Fine by sam"]
      expect tab.texts(css(".verdict .wording")) == ["Nicely put."]
      expect tab.is_visible("3 replies before the next spot check")
    }

    expect bo.open_tab("/inbox/{a}").count(css(".verdict")) == 0
  })
}

test "a flag needs a comment, shows in the tile, and is hidden from the customer"
    with scenarios, test_tabs {
  set_time_limit(2m)
  play(() => {
    (cy, ann, sam) = trusted_cast()
    (a, b, _) = (sent_straight(cy, ann), sent_straight(cy, ann), sent_straight(cy, ann))
    wait(1m)
    (thread, since) = (cy.send(Server.questions.thread(b)), checkpoint())
    mark_reply_fine(sam, a)
    expect flag_reply(sam, b, " ") fails e and e.field == "comment"
    flag_reply(sam, b)

    tab = ann.open_tab("/trust")
    expect tab.texts(css(".tile:first-child dt"))[3..] == ["Sent alone", "Flagged"]
    expect tab.texts(css(".tile:first-child dd")) == ["0", "5", "0", "3", "1"]
    expect tab.texts(css(".verdict strong")) == ["Flagged by sam"]
    tab.visit("/inbox/{b}")
    expect tab.texts(css(".wording")) == ["Can you help?", "Of course.", "That's untrue."]
    wait(1m)
    expect cy.send(Server.questions.thread(b)) == thread
    expect since.outgoing_calls("MAIL cy@example.com").is_empty()
  })
}

test "only a senior who neither wrote a reply nor asked the question checks it" with scenarios {
  play(() => {
    ((cy, ann, sam), tess) = (trusted_cast(), invited("tess", :senior).0)
    earn_passes(cy, sam, tess, 5)
    (his_reply, his_question) = (sent_straight(cy, sam), sent_straight(sam, ann))
    for person in [cy, ann, copy sam] {
      expect mark_reply_fine(person, his_reply) fails e and e.kind is :forbidden
      expect flag_reply(person, his_reply) fails e and e.kind is :forbidden
    }

    expect mark_reply_fine(sam, his_question) fails e and e.kind is :not_found
    expect flag_reply(sam, his_question) fails e and e.kind is :not_found
    mark_reply_fine(tess, his_reply)
    flag_reply(tess, his_question)
  })
}

test "a draft can't be checked, whether it's held, passed or returned" with scenarios {
  play(() => {
    (cy, ann, sam) = cast()
    (held, passed, returned) = (asked(cy), asked(cy), asked(cy))
    for id in [held, passed, returned] { _ = submitted(ann, id) }
    pass_draft(sam, passed)
    return_draft(sam, returned)
    for id in [held, passed, returned] {
      expect mark_reply_fine(sam, id) fails e and e.message.contains("went straight out")
      expect flag_reply(sam, id) fails e and e.message.contains("went straight out")
    }
  })
}

test "a reply on a closed question can be checked, once every message has been seen"
    with scenarios {
  play(() => {
    (cy, ann, sam) = trusted_cast()
    id = sent_straight(cy, ann)
    cy.send(Server.questions.follow_up(id, "Thanks."))
    cy.send(Server.questions.close(having_read(id, 3)))
    expect mark_reply_fine(sam, id) fails e and e.message.contains("a new message")
    expect flag_reply(sam, id) fails e and e.message.contains("a new message")
    expect mark_reply_fine(sam, id, messages_read: 3) succeeds
  })
}

test "of two seniors who check at once, the second is told who was first" (delays: [Delay; 2])
    with scenarios {
  set_time_limit(5m)
  play(() => {
    ((cy, ann, sam), tess) = (trusted_cast(), invited("tess", :senior).0)
    seen = having_read(sent_straight(cy, ann), 2)
    flagging = sam.new_call(Server.checks.flag(seen, 0, "No.", true))
    answers = race([flagging, tess.new_call(Server.checks.mark_fine(seen, 0, ""))], delays)
    expect answers.count(answer => answer.status() == 200) == 1
    tile = billing_tile(ann)
    expect tile.standing
      == if answers[0].status() == 200 { Standing.learning(0) } else { :trusted(1) }
    if answers[0].status() == 200 {
      expect answers[1].contains("sam has already flagged") and tile.flagged == 1
    } else {
      expect answers[0].contains("tess has already marked") and tile.flagged == 0
    }
  })
}

// ## Trust

test "one bad afternoon costs one restart, and a held draft counts as usual" with scenarios {
  play(() => {
    (cy, ann, sam) = trusted_cast()
    (a, b, c, d) =
      (sent_straight(cy, ann), sent_straight(cy, ann), sent_straight(cy, ann), asked(cy))
    expect submitted(ann, d) is :spot_check
    flag_reply(sam, b)
    expect billing_tile(ann).standing is :learning(0) and billing_tile(ann).held == 1
    pass_draft(sam, d)
    expect billing_tile(ann).standing is :learning(1)
    flag_reply(sam, c)
    expect billing_tile(ann).standing is :learning(1)
    earn_passes(cy, ann, sam, 4)
    flag_reply(sam, a)
    expect billing_tile(ann).standing is :trusted(0)
  })
}

test "a flag ends only the spell of trust in which its reply was sent, whatever the clock does"
    with scenarios {
  set_time_limit(2m)
  (jump_before_return, jump_after) = (each(0h, -2h, 2h), each(0h, -3h))
  play(() => {
    (cy, ann, sam) = trusted_cast()
    earn_passes(cy, ann, sam, 2, "Delivery")
    (e, _, _, spot_check) =
      (sent_straight(cy, ann), sent_straight(cy, ann), sent_straight(cy, ann), asked(cy))
    _ = submitted(ann, spot_check)
    move_clock(jump_before_return)
    return_draft(sam, spot_check)
    move_clock(jump_after)
    earn_passes(cy, ann, sam, 5)
    f = sent_straight(cy, ann)
    flag_reply(sam, e)
    expect billing_tile(ann).standing is :trusted(1)

    delivery = copy ann.send(Server.grids.of_agent(none)).tiles[1]
    move_question(sam, f, "Delivery")
    flag_reply(sam, f)
    expect billing_tile(ann).standing is :learning(0) and billing_tile(ann).flagged == 2
    expect ann.send(Server.grids.of_agent(none)).tiles[1] == delivery
  })
}

// ## Corrections

const closed = "This question has been closed."

test "a closed question takes a correction from its author or a senior, and then no more"
    with scenarios {
  set_time_limit(2m)
  is_by_senior = each(false, true)
  play(() => {
    ((cy, ann, sam), bo) = (trusted_cast(), invited("bo", :agent).0)
    id = sent_straight(cy, ann)
    ann.send(Server.triage.hand_back(id))
    cy.send(Server.questions.close(having_read(id, 2)))
    flag_reply(sam, id)
    expect submitted(bo, id, "I was wrong.", messages_read: 2) fails e and e.message == closed

    wait(1m)
    (writer, since) =
      (if is_by_senior { invited("tess", :senior).0 } else { copy ann }, checkpoint())
    expect submitted(writer, id, "I was wrong.", messages_read: 2) is :review
    expect submitted(bo, id, "I was wrong.", messages_read: 2) fails e and e.message == closed
    pass_draft(sam, id)
    wait(1m)
    expect replies_seen(cy, id) == ["Of course.", "I was wrong."] and status_seen(cy, id) is :closed
    expect since.outgoing_calls("MAIL cy@example.com").size == 1
    for person in [ann, sam, writer] {
      expect submitted(person, id, "More.", messages_read: 3) fails e and e.message == closed
    }
  })
}

test "only a senior who could have flagged a reply drops its correction, and the flag stays"
    with scenarios {
  play(() => {
    ((cy, ann, sam), tess) = (trusted_cast(), invited("tess", :senior).0)
    earn_passes(cy, sam, tess, 5)
    (his_reply, his_question) = (sent_straight(cy, sam), sent_straight(sam, ann))
    for id in [his_reply, his_question] { flag_reply(tess, id) }
    expect drop_reply_correction(sam, his_reply) fails e and e.kind is :forbidden
    expect drop_reply_correction(sam, his_question) fails e and e.kind is :not_found
    expect drop_reply_correction(ann, his_question) fails e and e.kind is :forbidden

    grid = ann.send(Server.grids.of_agent(none))
    drop_reply_correction(tess, his_question)
    expect ann.send(Server.grids.of_agent(none)) == grid
    expect drop_reply_correction(tess, his_question) fails e and e.message.contains("No correction")
  })
}

// ## Through the page

test "a senior flags replies on their tickets, and is told what each flag will do"
    with scenarios, test_tabs {
  set_time_limit(2m)
  play(() => {
    (cy, ann, sam) = trusted_cast()
    (a, b, c) = (sent_straight(cy, ann), sent_straight(cy, ann), sent_straight(cy, ann))
    expect not ann.open_tab("/inbox/{b}").is_visible("Check this reply")
    tab = sam.open_tab("/inbox/{b}")
    tab.click("Check this reply")
    expect tab.texts(css(".stakes")) == ["A flag puts ann back to 0 of 5 in Billing."]
    tab.click("Flag")
    expect tab.is_visible("Say what was wrong, so that they can put it right.")
    tab.type("Private comment", "x".repeat(2_001))
    tab.click("Flag")
    expect tab.is_visible("Keep the comment to 2,000 characters.")
    tab.type("Private comment", "Untrue.")
    tab.click("Flag")
    expect tab.is_visible("Flagged by sam") and tab.texts(css(".stage")) == ["Correction owed"]
    expect tab.count(css(".conversation .alert")) == 0

    anns_tab = ann.open_tab("/inbox/{b}")
    expect anns_tab.is_visible("The customer is owed a correction of this.")
    expect not anns_tab.is_visible("Drop the correction")
    tab.click("Drop the correction")
    expect tab.is_visible("Flagged by sam") and tab.texts(css(".stage")) == ["Answered"]
    expect tab.count(css(".owed")) == 0

    tab.visit("/inbox/{c}")
    tab.click("Check this reply")
    expect tab.has_text(css(".stakes"), "ann's standing in Billing stays")
    tab.type("Private comment", "Curt.")
    tab.click("If it's flagged, the customer is owed a correction")
    tab.click("Flag")
    expect tab.is_visible("Flagged by sam") and tab.texts(css(".stage")) == ["Answered"]

    tab.visit("/inbox/{a}")
    tab.click("Check this reply")
    tab.click("Mark Fine")
    expect tab.is_visible("Marked Fine by sam") and tab.texts(css(".stage")) == ["Answered"]
  })
}

test "a senior whose form is open is told who checked first" with scenarios, test_tabs {
  set_time_limit(2m)
  is_pressed = each(false, true)
  play(() => {
    ((cy, ann, sam), tess) = (trusted_cast(), invited("tess", :senior).0)
    id = sent_straight(cy, ann)
    tab = tess.open_tab("/inbox/{id}")
    tab.click("Check this reply")
    if is_pressed {
      tab.set_network(:late_request(2s))
      tab.click("Mark Fine")
    }

    flag_reply(sam, id)
    wait(10s)
    expect tab.is_visible("sam checked this reply first.") and tab.is_visible("Flagged by sam")
  })
}
