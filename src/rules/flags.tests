import server/private_rows { Private }
import ../../share/trust { Standing }
import ../conversation
import ../ledger
import ../roles { Role }
import ../state { Outcome, Record, Reply, Review }
import ./samples { anns_reply, cys_question, enter, now, review_by, rule_broken_by }

const first: ReplyKey = ("q", 0)

fn save_first(edit db: State, reply: Reply) { db.replies.put(first, Private("ann", reply)) }

// Cy has asked a question, and Ann has replied.
fn desk(outcome: Outcome = :sent) -> State {
  var db = State {}
  conversation.save(edit db, "q", cys_question)
  save_first(edit db, anns_reply(outcome))
  db
}

fn checking(before: State, reply: Reply, user_id: Str = "sam", role: Role = :senior) -> Text {
  rule_broken_by(before, user_id, role, db => save_first(edit db, reply))
}

test "only a senior who neither wrote a reply nor asked for it checks it, in their own name" {
  (user_id, role) = (each("sam", "ann", "cy"), each(Role.agent, Role.senior))
  outcome = each(Outcome.fine(review_by(user_id)), Outcome.flagged(review_by(user_id)))
  rule = checking(desk(), anns_reply(outcome), user_id, role)
  expect if user_id == "sam" and role is :senior { rule == "" } else { rule.contains("checks it") }
  expect checking(desk(), anns_reply(outcome), "tess").contains("checks it")
}

test "a flag says why" {
  expect checking(desk(), anns_reply(:fine(review_by("sam", "")))) == ""
  expect checking(desk(), anns_reply(:flagged(review_by("sam", " ")))).contains("says why")
}

test "only a reply that went straight out is checked, once, and without changing a word" {
  checked = anns_reply(each(Outcome.fine(review_by("sam")), Outcome.flagged(review_by("sam"))))
  earlier = review_by("tess")
  for outcome in [
    Outcome.held,
    :passed(earlier),
    :returned(earlier),
    :fine(earlier),
    :flagged(earlier),
  ] {
    expect checking(desk(outcome), checked) != ""
  }

  expect checking(desk(checked.outcome), anns_reply(:sent)).contains("rewords")
  expect checking(desk(), Reply { ..checked, text: "Goodbye" }).contains("rewords")
}

// ## Trust

fn set_record(edit db: State, standing: Standing, restarts: Int) {
  db.records.put(("ann", "billing"), Record { standing, last_counted: first, restarts })
}

test "a flag ends the spell of trust in which its reply was sent, and no other" {
  (standing, restarts) = (each(Standing.trusted(1), Standing.learning(3)), each(4, 5))
  var before = desk()
  save_first(edit before, Reply { ..anns_reply(:sent), restarts: 4 })
  set_record(edit before, standing, restarts)
  flagged = Reply { ..anns_reply(:flagged(review_by("sam"))), restarts: 4 }
  counted = rule_broken_by(before, "sam", :senior, db => {
    ledger.count(edit db, first, flagged, :flagged)
    save_first(edit db, flagged)
  })

  if standing is :trusted(_) and restarts == 4 {
    expect counted == "" and checking(before, flagged).contains("counted once")
  } else {
    expect counted.contains("nothing else") and checking(before, flagged) == ""
  }
}

test "Fine changes no record, and a flag can't give trust or hide its restart" {
  var before = desk()
  save_first(edit before, Reply { ..anns_reply(:sent), restarts: 0 })
  set_record(edit before, :trusted(1), 0)
  (outcome, standing, restarts) = each(
    (Outcome.fine(review_by("sam")), Standing.learning(0), 1),
    (Outcome.flagged(review_by("sam")), Standing.trusted(0), 1),
    (Outcome.flagged(review_by("sam")), Standing.learning(0), 0),
  )
  rule = rule_broken_by(before, "sam", :senior, db => {
    save_first(edit db, Reply { ..anns_reply(outcome), restarts: 0 })
    set_record(edit db, standing, restarts)
  })

  expect rule.contains(if outcome is :fine(_) { "nothing else" } else { "counted once" })
}

// Ann sent E at one o'clock and F at three, and had a draft returned at two. An earlier release
// saved all that, so nothing has a count of restarts.
test "a reply from before restarts were counted goes by the dates of the returns" {
  var db = State {}
  (e, f) = (
    Reply { ..anns_reply(:sent), submitted_at: now + 1h },
    Reply { ..anns_reply(:sent), submitted_at: now + 3h },
  )
  set_record(edit db, :trusted(1), 0)
  expect db.is_trusted_since(e) and db.is_trusted_since(f)

  returned = anns_reply(:returned(Review { ..review_by("sam"), at: now + 2h }))
  db.replies.put(("other topic", 0), Private("ann", Reply { ..returned, topic_id: "delivery" }))
  db.replies.put(("other agent", 0), Private("bo", Reply { ..returned, agent_id: "bo" }))
  expect db.is_trusted_since(e)

  db.replies.put(("spot check", 0), Private("ann", returned))
  expect not db.is_trusted_since(e) and db.is_trusted_since(f)
  expect not db.is_trusted_since(Reply { ..e, submitted_at: now + 2h })

  // She has since lost her trust again, and earned it back.
  set_record(edit db, :trusted(1), 1)
  expect not db.is_trusted_since(f)
}

test "a flag on such a reply ends trust just if no draft has been returned since" {
  returned_at = each(now - 1h, now + 1h)
  var before = desk()
  set_record(edit before, :trusted(1), 0)
  returned = anns_reply(:returned(Review { ..review_by("sam"), at: returned_at }))
  before.replies.put(("spot check", 0), Private("ann", returned))
  is_counted = each(false, true)
  rule = rule_broken_by(before, "sam", :senior, db => {
    if is_counted { ledger.count(edit db, first, anns_reply(:sent), :flagged) }
    save_first(edit db, anns_reply(:flagged(review_by("sam"))))
  })

  expect if is_counted == (returned_at < now) { rule == "" } else { rule.contains("older reply") }
}

// ## Corrections

const anns_correction = Correction { agent_id: "ann", first_number: 1 }

test "a correction begins only with its flag, and waits for the replies after that" {
  correction = each(
    anns_correction,
    Correction { ..anns_correction, agent_id: "bo" },
    Correction { ..anns_correction, first_number: 0 },
  )
  outcome = each(Outcome.sent, Outcome.fine(review_by("sam")), Outcome.flagged(review_by("sam")))
  rule = rule_broken_by(desk(), "sam", :senior, db => {
    save_first(edit db, anns_reply(outcome))
    db.corrections.put(first, correction)
  })

  is_right = correction == anns_correction and outcome is :flagged(_)
  expect if is_right { rule == "" } else { rule.contains("begins with a flag") }
}

test "only a senior who could have flagged a reply drops its correction" {
  var before = desk(:flagged(review_by("tess")))
  before.corrections.put(first, anns_correction)
  (user_id, role) = (each("sam", "ann", "cy"), each(Role.agent, Role.senior))
  rule = rule_broken_by(before, user_id, role, db => db.corrections.remove(first))
  expect if user_id == "sam" and role is :senior { rule == "" } else { rule.contains("drops it") }
}

test "a pass ends a correction only if its author or a senior submitted the draft after the flag" {
  (agent_id, is_by_senior) = each(("ann", false), ("bo", false), ("tess", true))
  first_number = each(1, 2)
  draft = Reply { ..anns_reply(:held), agent_id, is_by_senior }
  var before = desk(:flagged(review_by("sam")))
  before.replies.put(("q", 1), Private(agent_id, draft))
  before.corrections.put(first, Correction { ..anns_correction, first_number })
  rule = rule_broken_by(before, "sam", :senior, db => {
    enter(edit db, ("q", 1), Reply { ..draft, outcome: :passed(review_by("sam")) }, :passed)
    db.corrections.remove(first)
  })

  expect if agent_id != "bo" and first_number == 1 {
    rule == ""
  } else {
    rule.contains("it's made")
  }
}

test "a check or a dropped correction changes nothing in any conversation" {
  is_drop = each(false, true)
  var before = desk(if is_drop { Outcome.flagged(review_by("sam")) } else { :sent })
  if is_drop { before.corrections.put(first, anns_correction) }
  rule = rule_broken_by(before, "sam", :senior, db => {
    if is_drop {
      db.corrections.remove(first)
    } else {
      save_first(edit db, anns_reply(:fine(review_by("sam"))))
    }

    conversation.save(edit db, "q", cys_question.with_status(:closed, now))
  })

  expect rule.contains("a check or a dropped correction changes nothing")
}
