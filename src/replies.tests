import server/scenarios { anonymous, checkpoint }
import ../share/text_limits { NewWording }
import ./account { joined, mailed_code, signed_in }
import ./main { play }
import ./people { id_of, invited }
import ./questions
import ./reset
import ./reviews
import ./roles { Role }
import ./scenes {
  Delay, asked, cast, earn_passes, flag_reply, having_read, pass_draft, race, reading, replies_seen,
  return_draft, reword_draft, sent_straight, status_seen, submitted, trusted_cast,
}
import ./tickets
import ./triage

test "a first reply is held, whatever its author's rank" with scenarios {
  role = each(Role.agent, Role.senior, Role.admin)
  play(() => {
    (cy, ann) = (joined("cy"), invited("ann", role).0)
    id = asked(cy)
    expect submitted(ann, id) is :review
    expect replies_seen(cy, id).is_empty() and status_seen(cy, id) is :waiting
  })
}

test "a customer can't reply, and nobody answers their own question" with scenarios {
  play(() => {
    (cy, ann) = (joined("cy"), invited("ann", :agent).0)
    expect submitted(cy, asked(cy)) fails e and e.kind is :forbidden
    expect submitted(ann, asked(ann)) fails e and e.message.contains("your own question")
  })
}

test "a reply is refused if the customer has since written or closed the question" with scenarios {
  play(() => {
    (cy, ann) = (joined("cy"), invited("ann", :agent).0)
    (added_to, closed) = (asked(cy), asked(cy))
    cy.send(Server.questions.follow_up(added_to, "One more thing."))
    cy.send(Server.questions.close(having_read(closed, 1)))
    expect submitted(ann, added_to) fails e and e.message.contains("a new message")
    expect submitted(ann, closed) fails e and e.message == "This question has been closed."
  })
}

test "the only senior's draft doesn't block the question" with scenarios {
  play(() => {
    (cy, ann, admin) = (joined("cy"), invited("ann", :agent).0, signed_in("admin"))
    id = asked(cy)
    expect submitted(admin, id) fails e and e.message.contains("add another senior")
    expect submitted(ann, id) is :review
  })
}

test "of three agents who reply at once, one has their draft held" (delays: [Delay; 3])
    with scenarios {
  play(() => {
    id = asked(joined("cy"))
    agents = ["ann", "bo", "di"].map(name => invited(name, :agent).0)
    replying = Server.replies.submit(having_read(id, 1), "Of course.")
    answers = race(agents.map(agent => agent.new_call(replying)), delays)
    expect answers.count(answer => answer.status() == 200) == 1
    expect answers.count(answer => answer.contains("already waiting for review")) == 2
  })
}

test "a draft that's reworded has to be read again before it's decided" with scenarios {
  play(() => {
    (cy, ann, sam) = cast()
    id = asked(cy)
    _ = submitted(ann, id)
    seen = reading(sam, id)
    reword_draft(ann, id, "Of course not.")
    expect sam.send(Server.reviews.pass(seen, "")) fails e and e.message.contains("reworded")
    expect sam.send(Server.reviews.send_back(seen, "No.")) fails e
      and e.message.contains("reworded")
    expect replies_seen(cy, id).is_empty()
    pass_draft(sam, id)
    expect replies_seen(cy, id) == ["Of course not."]
  })
}

test "a draft has to be read again if it's changed and changed back, but not if it's only saved"
    with scenarios {
  is_changed = each(false, true)
  play(() => {
    (cy, ann, sam) = cast()
    id = asked(cy)
    _ = submitted(ann, id)
    passing = Server.reviews.pass(reading(sam, id), "")
    text: NewWording = if is_changed { "Go away." } else { "Of course." }
    reword_draft(ann, id, text)
    reword_draft(ann, id, "Of course.", was: text)
    if is_changed {
      expect sam.send(passing) fails e and e.message.contains("reworded")
      pass_draft(sam, id)
    } else {
      sam.send(passing)
    }

    expect replies_seen(cy, id) == ["Of course."]
  })
}

test "when a pass races a rewording, the customer never gets the unread words" (delays: [Delay; 2])
    with scenarios {
  play(() => {
    (cy, ann, sam) = cast()
    id = asked(cy)
    _ = submitted(ann, id)
    passing = Server.reviews.pass(reading(sam, id), "")
    rewording = Server.replies.reword(having_read(id, 1), 0, Edit.of("Of course.", "Go away."))
    answers = race([sam.new_call(passing), ann.new_call(rewording)], delays)
    expect answers.count(answer => answer.status() == 200) == 1
    expect replies_seen(cy, id).join("")
      == (if answers[0].status() == 200 { "Of course." } else { "" })
  })
}

test "only its author rewords a draft, and not once it's been reviewed" with scenarios {
  play(() => {
    (cy, ann, sam) = cast()
    id = asked(cy)
    _ = submitted(ann, id)
    expect reword_draft(sam, id, "Yes.") fails e and e.kind is :forbidden
    expect reword_draft(invited("bo", :agent).0, id, "Yes.") fails e and e.kind is :not_found
    return_draft(sam, id)
    expect reword_draft(ann, id, "Yes.") fails e
      and e.message == "sam has already returned this draft."
  })
}

test "a draft that's reworded after a new message answers that too" with scenarios {
  play(() => {
    (cy, ann, sam) = cast()
    id = asked(cy)
    _ = submitted(ann, id)
    cy.send(Server.questions.follow_up(id, "One more thing."))
    expect reword_draft(ann, id, "Yes.") fails e and e.message.contains("a new message")
    reword_draft(ann, id, "Yes to both.", messages_read: 2)
    pass_draft(sam, id)
    expect status_seen(cy, id) is :answered
  })
}

test "returned wording doesn't go straight out once its author has earned trust" with scenarios {
  play(() => {
    (cy, ann, sam) = cast()
    id = asked(cy)
    _ = submitted(ann, id, "No.")
    return_draft(sam, id)
    earn_passes(cy, ann, sam, 5)
    lookalikes: List<NewWording> = [
      "No.",
      "No. ",
      "\nNo.",
      "No.\u{a0}",
      "\u{200b}No.",
      "No.\u{3000}",
    ]
    for text in lookalikes {
      expect submitted(ann, id, text) fails e and e.message.contains("That wording was returned")
    }

    expect submitted(ann, id, "I'm sorry, but we can't.") is :straight_out
  })
}

test "returned wording doesn't go straight out with a change that nobody can see" with scenarios {
  play(() => {
    (cy, ann, sam) = cast()
    id = asked(cy)
    _ = submitted(ann, id, "We never give refunds.")
    return_draft(sam, id)
    earn_passes(cy, ann, sam, 5)
    lookalikes: List<NewWording> = [
      "We never\u{200b} give refunds.",
      "We never give re\u{ad}funds.",
      "We never  give refunds.",
      "We never\ngive refunds.",
    ]
    for text in lookalikes {
      expect submitted(ann, id, text) fails e and e.message.contains("That wording was returned")
      expect ann.send(Server.tickets.open(id)).my_standing is :trusted(0)
    }

    expect submitted(ann, id, "We rarely  give refunds.") is :straight_out
    expect replies_seen(cy, id) == ["We rarely  give refunds."]
  })
}

test "a colleague's returned wording is refused only to someone who can see it" with scenarios {
  role = each(Role.agent, Role.senior)
  play(() => {
    ((cy, ann, sam), bo) = (cast(), invited("bo", role).0)
    id = asked(cy)
    for text in ["No.", "Never."] {
      _ = submitted(ann, id, text)
      return_draft(sam, id)
    }

    ann.send(Server.triage.hand_back(id))
    earn_passes(cy, bo, sam, 5)
    if role is :senior {
      expect submitted(bo, id, "No.") fails e and e.message.contains("That wording was returned")
    } else {
      expect submitted(bo, id, "No.") is :straight_out
    }

    expect submitted(bo, asked(cy), "No.") is :straight_out
  })
}

test "flagged wording is refused only to someone who can see the flag, and only on its question"
    with scenarios {
  set_time_limit(2m)
  name = each("ann", "bo", "tess")
  play(() => {
    (cy, ann, sam) = trusted_cast()
    if name != "ann" {
      _ = invited(name, if name == "tess" { Role.senior } else { :agent })
    }

    writer = signed_in(name)
    id = sent_straight(cy, ann, text: "We never give refunds.")
    flag_reply(sam, id)
    ann.send(Server.triage.hand_back(id))
    earn_passes(cy, writer, sam, 5)
    repeated: NewWording = "We never  give refunds."
    if name == "bo" {
      expect submitted(writer, id, repeated, messages_read: 2) is :straight_out
    } else {
      expect submitted(writer, id, repeated, messages_read: 2) fails e
        and e.message.contains("That wording was flagged")
    }

    expect submitted(writer, asked(cy), "We never give refunds.") is :straight_out
  })
}

test "a senior counts as a reviewer once they've accepted, and not on their own question"
    with scenarios {
  play(() => {
    (cy, ann, admin) = (joined("cy"), invited("ann", :agent).0, signed_in("admin"))
    (id, since) = (asked(cy), checkpoint())
    admin.send(Server.people.invite("sam", "sam@example.com", :senior))
    expect submitted(admin, id) fails e and e.message == no_reviewer
    anonymous().send(Server.reset.set_password(mailed_code("sam", since), "a-password"))
    expect submitted(admin, id) is :review

    sams_id = asked(signed_in("sam"))
    expect submitted(admin, sams_id) fails e and e.message == no_reviewer
    expect submitted(ann, sams_id) is :review
  })
}

test "with no reviewer, a trusted agent's replies go out until a spot check is due" with scenarios {
  play(() => {
    (cy, admin, (sam, sam_id)) = (joined("cy"), signed_in("admin"), invited("sam", :senior))
    earn_passes(cy, admin, sam, 5)
    admin.send(Server.people.set_role(sam_id, :agent))
    id = asked(cy)
    expect admin.send(Server.replies.warning(id)) is none
    for _ in 0..3 { expect submitted(admin, asked(cy)) is :straight_out }
    expect admin.send(Server.replies.warning(id)) == no_reviewer
    for _ in 0..5 {
      expect submitted(admin, id) fails e and e.message == no_reviewer
    }

    admin.send(Server.people.set_role(sam_id, :senior))
    expect submitted(admin, id) is :spot_check
    expect replies_seen(cy, id).is_empty()
  })
}

test "a reply that races its only reviewer's demotion is held or refused, and never sent" (
  delays: [Delay; 2],
) with scenarios {
  play(() => {
    (cy, admin, (_, sam_id)) = (joined("cy"), signed_in("admin"), invited("sam", :senior))
    id = asked(cy)
    replying = admin.new_call(Server.replies.submit(having_read(id, 1), "Of course."))
    answers = race([replying, admin.new_call(Server.people.set_role(sam_id, :agent))], delays)
    is_held = admin.send(Server.tickets.open(id)).held is not none
    expect if is_held { answers[0].status() == 200 } else { answers[0].contains(no_reviewer) }
    expect answers[1].status() == 200 and replies_seen(cy, id).is_empty()
  })
}

// ## Every kind of desk

type Account = active | not_accepted | disabled

// The admin and Ann work at the desk, and Sam may or may not.
data Roster { anns_role: Role, sams_role: Role, sams_account: Account }

type Asker = cy | admin | ann | sam

test "a draft is taken just when someone can then find it and pass it" (
  roster: Roster,
  asker: Asker,
) with scenarios {
  set_time_limit(5m)
  play(() => {
    (admin, ann) = (signed_in("admin"), invited("ann", roster.anns_role).0)
    if roster.sams_account is :not_accepted {
      admin.send(Server.people.invite("sam", "sam@example.com", roster.sams_role))
    } else {
      _ = invited("sam", roster.sams_role)
    }

    is_cy = asker is :cy or (asker is :sam and roster.sams_account is :not_accepted)
    customer = if is_cy { joined("cy") } else { signed_in(asker.name) }
    customers_name: Str = if is_cy { "cy" } else { asker.name }
    ids = [asked(customer), asked(customer), asked(customer)]
    var staff = [("admin", Role.admin, copy admin), ("ann", roster.anns_role, ann)].list()
    match roster.sams_account {
      :active => staff.push(("sam", roster.sams_role, signed_in("sam")))
      :disabled => admin.send(Server.people.set_disabled(id_of(admin, "sam"), true))
      :not_accepted => {}
    }

    staff.retain(((name, role, _)) => role is not :customer and name != customers_name)
    for i, (name, _, author) in staff {
      reviewers = staff.filter(((other, role, _)) => other != name and role is not :agent)
      expect (author.send(Server.replies.warning(ids[i])) is not none) == reviewers.is_empty()
      if reviewers.first() is some((_, _, reviewer)) {
        expect submitted(author, ids[i]) is :review
        pass_draft(reviewer, ids[i])
      } else {
        expect submitted(author, ids[i]) fails e and e.message.contains("add another senior")
        expect author.send(Server.tickets.open(ids[i])).summary.stage is :needs_reply
      }
    }
  })
}
