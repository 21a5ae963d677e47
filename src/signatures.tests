import test_tabs { css }
import server/scenarios { checkpoint, kill, last_as_reply, start, wait }
import ../share/text_limits { NewWording }
import ./account { joined, signed_in }
import ./main { play }
import ./people { invited }
import ./questions
import ./replies
import ./reviews
import ./roles { Role }
import ./scenes {
  Delay, asked, cast, earn_passes, flag_reply, having_read, pass_draft, race, reading, replies_seen,
  return_draft, reword_draft, save_signature, sent_straight, signature_of, signed_cast, submitted,
  trusted_cast,
}
import ./tickets
import ./triage

const anns = "Ann Lee\nWeekdays, 9 to 5"
const anns_in_a_line = "Ann Lee Weekdays, 9 to 5"  // as a tab's `texts` gives it

test "everyone at the desk can save a signature, and a blank one removes it"
    with scenarios, test_tabs {
  set_time_limit(2m)
  role = each(Role.agent, Role.senior, Role.admin)
  play(() => {
    ann = invited("ann", role).0
    tab = ann.open_tab("/account")
    expect tab.value("Signature") == ""
    tab.type("Signature", "  {anns}\n")
    tab.click("Save signature")
    expect tab.is_visible("Your signature has been saved.")
    expect tab.value("Signature") == anns and signature_of(ann) == anns

    tab.type("Signature", "   ")
    tab.click("Save signature")
    expect tab.is_visible("Your signature has been removed.")
    expect tab.value("Signature") == "" and signature_of(ann) == ""
  })
}

test "a signature of 201 letters is refused and stays in the box, and one of 200 is saved"
    with scenarios, test_tabs {
  set_time_limit(2m)
  play(() => {
    ann = invited("ann", :agent).0
    tab = ann.open_tab("/account")
    tab.type("Signature", anns)
    tab.click("Save signature")
    tab.type("Signature", "a".repeat(201))
    tab.click("Save signature")
    expect tab.texts(css("form [role=alert]")) == ["Keep your signature to 200 characters."]
    expect not tab.is_visible("Your signature has been saved.")
    expect tab.value("Signature") == "a".repeat(201) and signature_of(ann) == anns

    tab.type("Signature", "a".repeat(200))
    tab.click("Save signature")
    expect signature_of(ann) == "a".repeat(200)
  })
}

test "a signature is trimmed of any white space, and then counted in characters" with scenarios {
  play(() => {
    ann = invited("ann", :agent).0
    longest = "{"é".repeat(99)} \n{"🙂".repeat(99)}"
    save_signature(ann, "\u{3000}\t {longest}\u{a0}\r\n")
    expect signature_of(ann) == longest
    expect save_signature(ann, "{longest}!") fails e and e.message.contains("200 characters")
    save_signature(ann, "\u{a0}\u{200b}\n".repeat(100))
    expect signature_of(ann) == ""
  })
}

test "a customer has no signature, and the admin's is only the admin's" with scenarios, test_tabs {
  set_time_limit(2m)
  play(() => {
    (cy, ann, admin) = (joined("cy"), invited("ann", :agent).0, signed_in("admin"))
    save_signature(ann, anns)
    tab = cy.open_tab("/account")
    expect tab.is_visible("Change password") and not tab.is_visible("Signature")
    for text in ["Cy", ""] {
      expect save_signature(cy, text) fails e and e.kind is :forbidden
    }

    save_signature(admin, "The manager")
    expect [cy, ann, admin].map(signature_of) == ["", anns, "The manager"]
  })
}

test "a change of role hides a signature, and doesn't remove it" with scenarios {
  play(() => {
    ((ann, ann_id), admin) = (invited("ann", :agent), signed_in("admin"))
    save_signature(ann, anns)
    admin.send(Server.people.set_role(ann_id, :customer))
    expect signature_of(ann) == ""
    expect save_signature(ann, "") fails e and e.kind is :forbidden
    admin.send(Server.people.set_role(ann_id, :agent))
    expect signature_of(ann) == anns
  })
}

// ## Signed replies

test "a reply that goes straight out is signed for the customer and the desk, and its mail isn't"
    with scenarios, test_tabs {
  set_time_limit(2m)
  play(() => {
    ((cy, ann, _), bo) = (signed_cast(anns), invited("bo", :agent).0)
    wait(1m)
    (id, since) = (asked(cy), checkpoint())
    tab = ann.open_tab("/inbox/{id}")
    expect tab.value("Your reply") == ""
    expect tab.texts(css("form .signature .wording")) == [anns_in_a_line]
    tab.type("Your reply", "It's refunded.")
    tab.click("Send")

    signed = "It's refunded.\n\nAnn Lee\nWeekdays, 9 to 5"
    expect replies_seen(cy, id) == [signed]
    expect bo.send(Server.tickets.open(id)).entries[1].line.text == signed
    for readers_tab in [cy.open_tab("/questions/{id}"), bo.open_tab("/inbox/{id}")] {
      expect readers_tab.texts(css(".reply .wording")) == ["It's refunded. {anns_in_a_line}"]
    }

    wait(1m)
    mail = last_as_reply(since.outgoing_calls("MAIL cy@example.com"))
    expect mail.contains("https://app.example/questions/{id}")
    expect not ["refunded", "Ann Lee", "Weekdays"].any(words => mail.contains(words))
  })
}

test "a reworded draft has its author's signature once, and a comment has none"
    with scenarios, test_tabs {
  set_time_limit(2m)
  play(() => {
    ((cy, ann, sam), bo) = (signed_cast(anns), invited("bo", :agent).0)
    save_signature(sam, "Sam, team lead")
    (id, bos_id) = (asked(cy, "Delivery"), asked(cy, "Delivery"))
    expect submitted(ann, id, "It's on its way.") is :review
    tab = ann.open_tab("/inbox/{id}")
    expect tab.texts(css(".held .wording")) == ["It's on its way. {anns_in_a_line}"]
    tab.click("Reword")
    expect tab.value("Your draft") == "It's on its way."
    tab.type("Your draft", "It left today.")
    tab.click("Save draft")

    sams_tab = sam.open_tab("/review/{id}/0")
    expect sams_tab.texts(css(".held .wording")) == ["It left today. {anns_in_a_line}"]
    sams_tab.type("Private comment", "Good.")
    sams_tab.click("Pass and send")
    expect replies_seen(cy, id) == ["It left today.\n\n{anns}"]
    expect sams_tab.texts(css(".verdict .wording")) == ["Good."]

    _ = submitted(bo, bos_id, "Yes.")
    pass_draft(sam, bos_id)
    expect replies_seen(cy, bos_id) == ["Yes."]
  })
}

test "the reply form links to its signature, and what was typed is still there afterwards"
    with scenarios, test_tabs {
  set_time_limit(2m)
  play(() => {
    (cy, ann, _) = signed_cast(anns)
    id = asked(cy)
    tab = ann.open_tab("/inbox/{id}")
    tab.type("Your reply", "Done.")
    tab.click("Change your signature")
    tab.type("Signature", "Ann")
    tab.click("Save signature")
    tab.back()
    expect tab.value("Your reply") == "Done." and tab.texts(css(".signature .wording")) == ["Ann"]
    tab.click("Send")
    expect replies_seen(cy, id) == ["Done.\n\nAnn"]
  })
}

test "Reword shows the signature that saving will bring in, even with the same words"
    with scenarios, test_tabs {
  set_time_limit(2m)
  play(() => {
    (cy, ann, _) = cast()
    save_signature(ann, "Ann")
    id = asked(cy)
    _ = submitted(ann, id)
    save_signature(ann, "Ann Lee")
    tab = ann.open_tab("/inbox/{id}")
    expect tab.texts(css(".held .wording")) == ["Of course. Ann"]
    tab.click("Reword")
    expect tab.texts(css(".signature .wording")) == ["Ann Lee"]
    tab.click("Save draft")
    expect tab.texts(css(".held .wording")) == ["Of course. Ann Lee"]
  })
}

test "a rewrite starts from what was typed, and is signed once" with scenarios, test_tabs {
  set_time_limit(2m)
  play(() => {
    (cy, ann, sam) = signed_cast(anns)
    id = asked(cy, "Delivery")
    _ = submitted(ann, id, "Ask next door.")
    return_draft(sam, id)
    tab = ann.open_tab("/inbox/{id}")
    expect tab.texts(css(".draft > .wording")) == ["Ask next door. {anns_in_a_line}"]
    expect tab.value("Your reply") == "Ask next door."
    tab.type("Your reply", "We'll trace it.")
    tab.click("Submit for review")
    expect sam.send(Server.tickets.open(id)).held?.returned_text == "Ask next door.\n\n{anns}"
    pass_draft(sam, id)
    wait(2s)
    expect replies_seen(cy, id) == ["We'll trace it.\n\n{anns}"]
    expect tab.is_visible("1 of 5 passes in a row")
  })
}

test "a signature outlasts a crash, and removing it changes no earlier reply"
    with scenarios, test_tabs {
  set_time_limit(2m)
  play(() => {
    (cy, ann, _) = signed_cast(anns)
    save_signature(ann, "  Ann\n")
    kill()
    start([])
    expect ann.open_tab("/account").value("Signature") == "Ann"
    first = sent_straight(cy, ann)
    save_signature(ann, "   ")
    tab = ann.open_tab("/inbox/{first}")
    expect tab.is_visible("Your reply") and tab.count(css(".signature")) == 0
    second = sent_straight(cy, ann, text: " Of course.\n")
    expect replies_seen(cy, first) == ["Of course.\n\nAnn"]
    expect replies_seen(cy, second) == [" Of course.\n"]
  })
}

test "just one blank line comes before the signature" with scenarios {
  play(() => {
    (cy, ann, _) = signed_cast(anns)
    endings: List<NewWording> = [" Yes,\n\nyes.\n", " Yes,\n\nyes. \r\n\n\t\n"]
    for text in endings {
      expect replies_seen(cy, sent_straight(cy, ann, text: text)) == [" Yes,\n\nyes.\n\n{anns}"]
    }
  })
}

test "the blank line replaces any kind of white space, for the reviewer as for the customer"
    with scenarios {
  set_time_limit(2m)
  cases: List<(NewWording, Text)> = [
    ("Yes.\n\u{a0}\n\u{a0}", "Yes.\n\nAnn"),
    ("Yes.\n\u{3000}\n", "Yes.\n\nAnn"),
    ("Yes.\u{a0}", "Yes.\n\nAnn"),
    ("Thanks \u{2764}\u{fe0f}", "Thanks \u{2764}\u{fe0f}\n\nAnn"),
  ]

  (typed, signed) = each(cases)
  play(() => {
    (cy, ann, sam) = signed_cast()
    expect replies_seen(cy, sent_straight(cy, ann, text: typed)) == [signed]

    id = asked(cy, "Delivery")
    _ = submitted(ann, id, typed)
    expect reading(sam, id).value.text == signed
    pass_draft(sam, id)
    expect replies_seen(cy, id) == [signed]

    save_signature(ann, "")
    expect replies_seen(cy, sent_straight(cy, ann, text: typed)) == [Text(typed)]
  })
}

test "the limit of 5,000 characters is for what's typed, which can't be nothing"
    with scenarios, test_tabs {
  set_time_limit(2m)
  topic = each("Billing", "Delivery")
  play(() => {
    (cy, ann, sam) = signed_cast(anns)
    save_signature(ann, "s".repeat(200))
    id = asked(cy, topic)
    tab = ann.open_tab("/inbox/{id}")
    button: Str = if topic == "Billing" { "Send" } else { "Submit for review" }
    for refused in ["a".repeat(5_001), "", " \n"] {
      tab.paste("Your reply", refused)
      tab.click(button)
      expect tab.count(css(".field-error")) == 1 and tab.count(css(".reply, .held")) == 0
      expect tab.value("Your reply") == refused
      tab.type("Your reply", "")
    }

    tab.paste("Your reply", "a".repeat(5_000))
    tab.click(button)
    if topic == "Delivery" { sam.open_tab("/review/{id}/0").click("Pass and send") }
    kill()
    start([])
    expect replies_seen(cy, id) == ["{"a".repeat(5_000)}\n\n{"s".repeat(200)}"]
  })
}

test "what an agent writes as a customer isn't signed" with scenarios {
  play(() => {
    ann = invited("ann", :agent).0
    save_signature(ann, anns)
    id = asked(ann)
    ann.send(Server.questions.follow_up(id, "Hello?"))
    lines = ann.send(Server.questions.thread(id)).lines
    expect lines.map(line => line.text) == ["Can you help?", "Hello?"]
  })
}

test "a correction on a closed question is signed" with scenarios {
  play(() => {
    (cy, ann, sam) = signed_cast(anns)
    id = sent_straight(cy, ann, text: "We never give refunds.")
    cy.send(Server.questions.close(having_read(id, 2)))
    flag_reply(sam, id)
    expect submitted(ann, id, "We do, within 30 days.", messages_read: 2) is :review
    pass_draft(sam, id)
    expect replies_seen(cy, id)
      == ["We never give refunds.\n\n{anns}", "We do, within 30 days.\n\n{anns}"]
  })
}

test "a new signature reaches a held draft only by rewording, and then it has to be read again"
    with scenarios {
  (first, second) = each(("Ann", "Go away"), ("", "Go away"), ("Ann", ""))
  is_reworded = each(false, true)
  play(() => {
    (cy, ann, sam) = cast()
    save_signature(ann, first)
    id = asked(cy)
    _ = submitted(ann, id)
    passing = Server.reviews.pass(reading(sam, id), "")
    save_signature(ann, second)
    if is_reworded {
      reword_draft(ann, id, "Of course.")
      expect sam.send(passing) fails e and e.message.contains("reworded")
      pass_draft(sam, id)
    } else {
      sam.send(passing)
    }

    signature = if is_reworded { second } else { first }
    expect replies_seen(cy, id) == ["Of course.\n\n{signature}".trim()]
  })
}

test "when a pass races a new signature and a rewording, the customer gets only what was read" (
  delays: [Delay; 3],
) with scenarios {
  play(() => {
    (cy, ann, sam) = cast()
    save_signature(ann, "Ann")
    id = asked(cy)
    _ = submitted(ann, id)
    passing = Server.reviews.pass(reading(sam, id), "")
    signing = Server.signatures.save(Edit.of("Ann", "Go away"))
    rewording = Server.replies.reword(having_read(id, 1), 0, Edit.of("Of course.", "Of course."))
    answers = race([sam.new_call(passing), ann.new_call(signing), ann.new_call(rewording)], delays)
    expect answers[1].status() == 200
    if answers[0].status() == 200 {
      expect replies_seen(cy, id) == ["Of course.\n\nAnn"]
    } else {
      expect answers[0].contains("reworded") and replies_seen(cy, id).is_empty()
      expect reading(sam, id).value.text == "Of course.\n\nGo away"
    }
  })
}

// Each has what was typed and its signature, and then the same for the next try.
const repeats: List<(NewWording, Text, NewWording, Text)> = [
  ("No.", "Ann", "No.", "Ann"),
  ("No.", "Ann", "No.", "Ann Lee"),
  ("No.", "Ann", "No.", ""),
  ("No.", "", "No. ", "Ann"),
  ("No.", "Ann", "No. Ann", ""),
  ("No.", "Ann", "No.\n\nAnn", "Ann"),
  ("No.\nAnn", "", "No.", "Ann"),
  ("No.\nAnn", "Ann", "No.", "Ann"),
  ("No. Go away.", "Ann", "No.", "Go away.\nAnn"),
]

test "returned or flagged wording doesn't go straight out, however it's signed" with scenarios {
  set_time_limit(5m)
  ((old_text, old_signature, text, signature), is_flagged) = (each(repeats), each(false, true))
  play(() => {
    (cy, ann, sam) = if is_flagged { trusted_cast() } else { cast() }
    save_signature(ann, old_signature)
    id = asked(cy)
    _ = submitted(ann, id, old_text)
    if is_flagged { flag_reply(sam, id) } else { return_draft(sam, id) }
    earn_passes(cy, ann, sam, 5)

    save_signature(ann, signature)
    read = if is_flagged { 2 } else { 1 }
    expect submitted(ann, id, text, messages_read: read) fails e
      and e.message.contains("That wording was")
    expect submitted(ann, id, "Yes.", messages_read: read) is :straight_out
  })
}

test "a senior can't send a colleague's returned wording under their own signature" with scenarios {
  play(() => {
    (cy, ann, sam) = cast()
    save_signature(ann, anns)
    save_signature(sam, "Sam, team lead")
    id = asked(cy)
    _ = submitted(ann, id, "No.")
    return_draft(sam, id)
    ann.send(Server.triage.hand_back(id))
    earn_passes(cy, sam, signed_in("admin"), 5)
    expect submitted(sam, id, "No.") fails e and e.message.contains("That wording was returned")
    expect submitted(sam, id, "Yes.") is :straight_out
    expect replies_seen(cy, id) == ["Yes.\n\nSam, team lead"]
  })
}
