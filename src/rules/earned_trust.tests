import server/private_rows { Private }
import ../../share/trust { Standing }
import ../ledger
import ../roles { Role }
import ../state { Outcome, Record, Reply, Review }
import ./samples {
  anns_draft, anns_reply, beside_a_draft, checking, desk_with_a_reply, first_reply, now, passed_by,
  review_by, reviewing, rule_broken_by, save_first, submitting,
}

test "a beginner's reply is held, under the question's own topic" {
  reply = each(
    Reply { ..anns_draft, outcome: :sent },
    Reply { ..anns_draft, outcome: :sent, route: :straight_out },
    Reply { ..anns_draft, topic_id: "delivery" },
    passed_by("sam"),
  )
  expect submitting(reply, role: each(Role.agent, Role.admin)).contains("whether a reply is held")
}

test "a new reply says which spell of trust it belongs to" {
  expect submitting(Reply { ..anns_draft, restarts: each(none, some(1)) }).contains("which spell")
}

test "a record follows each event once, and nothing else" {
  expect reviewing(passed_by("sam"), each(Event.submitted, Event.returned)).contains("counted once")

  key: (Text, Text) = ("ann", "billing")
  gift = Record { standing: :trusted(0), last_counted: ("held", 0) }
  expect beside_a_draft("sam", :admin, db => db.records.put(key, gift)).contains("nothing else")
  expect beside_a_draft("sam", :admin, db => db.records.remove(key)).contains("nothing else")
}

// ## Flags

fn set_record(edit db: State, standing: Standing, restarts: Int) {
  db.records.put(("ann", "billing"), Record { standing, last_counted: first_reply, restarts })
}

test "a flag ends the spell of trust in which its reply was sent, and no other" {
  (standing, restarts) = (each(Standing.trusted(1), Standing.learning(3)), each(4, 5))
  var before = desk_with_a_reply()
  save_first(edit before, Reply { ..anns_reply(:sent), restarts: 4 })
  set_record(edit before, standing, restarts)
  flagged = Reply { ..anns_reply(:flagged(review_by("sam"))), restarts: 4 }
  counted = rule_broken_by(before, "sam", :senior, db => {
    ledger.count(edit db, first_reply, flagged, :flagged)
    save_first(edit db, flagged)
  })

  if standing is :trusted(_) and restarts == 4 {
    expect counted == "" and checking(before, flagged).contains("counted once")
  } else {
    expect counted.contains("nothing else") and checking(before, flagged) == ""
  }
}

test "Fine changes no record, and a flag can't give trust or hide its restart" {
  var before = desk_with_a_reply()
  save_first(edit before, Reply { ..anns_reply(:sent), restarts: 0 })
  set_record(edit before, :trusted(1), 0)
  (outcome, standing, restarts) = each(
    (Outcome.fine(review_by("sam")), Standing.learning(0), 1),
    (Outcome.flagged(review_by("sam")), Standing.trusted(0), 1),
    (Outcome.flagged(review_by("sam")), Standing.learning(0), 0),
  )
  rule = rule_broken_by(before, "sam", :senior, db => {
    save_first(edit db, Reply { ..anns_reply(outcome), restarts: 0 })
    set_record(edit db, standing, restarts)
  })

  expect rule.contains(if outcome is :fine(_) { "nothing else" } else { "counted once" })
}

// Ann sent E at one o'clock and F at three, and had a draft returned at two. An earlier release
// saved all that, so nothing has a count of restarts.
test "a reply from before restarts were counted goes by the dates of the returns" {
  var db = State {}
  (e, f) = (
    Reply { ..anns_reply(:sent), submitted_at: now + 1h },
    Reply { ..anns_reply(:sent), submitted_at: now + 3h },
  )
  set_record(edit db, :trusted(1), 0)
  expect db.is_trusted_since(e) and db.is_trusted_since(f)

  returned = anns_reply(:returned(Review { ..review_by("sam"), at: now + 2h }))
  db.replies.put(("other topic", 0), Private("ann", Reply { ..returned, topic_id: "delivery" }))
  db.replies.put(("other agent", 0), Private("bo", Reply { ..returned, agent_id: "bo" }))
  expect db.is_trusted_since(e)

  db.replies.put(("spot check", 0), Private("ann", returned))
  expect not db.is_trusted_since(e) and db.is_trusted_since(f)
  expect not db.is_trusted_since(Reply { ..e, submitted_at: now + 2h })

  // She has since lost her trust again, and earned it back.
  set_record(edit db, :trusted(1), 1)
  expect not db.is_trusted_since(f)
}

test "a flag on such a reply ends trust just if no draft has been returned since" {
  returned_at = each(now - 1h, now + 1h)
  var before = desk_with_a_reply()
  set_record(edit before, :trusted(1), 0)
  returned = anns_reply(:returned(Review { ..review_by("sam"), at: returned_at }))
  before.replies.put(("spot check", 0), Private("ann", returned))
  is_counted = each(false, true)
  rule = rule_broken_by(before, "sam", :senior, db => {
    if is_counted {
      ledger.count(edit db, first_reply, anns_reply(:sent), :flagged)
    }

    save_first(edit db, anns_reply(:flagged(review_by("sam"))))
  })

  expect if is_counted == (returned_at < now) { rule == "" } else { rule.contains("older reply") }
}
