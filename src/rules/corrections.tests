import server/private_rows { Private }
import ../roles { Role }
import ../state { Outcome, Reply }
import ./samples {
  anns_correction, anns_draft, anns_reply, desk_with_a_reply, enter, first_reply, review_by,
  rule_broken_by, save_first, submitting,
}

test "a new reply says whether a senior submitted it" {
  (role, is_by_senior) = (each(Role.agent, Role.senior), each(false, true))
  rule = submitting(Reply { ..anns_draft, is_by_senior }, role: role)
  expect if is_by_senior == (role is :senior) {
    rule == ""
  } else {
    rule.contains("whether a senior")
  }
}

test "a correction begins only with its flag, and waits for the replies after that" {
  correction = each(
    anns_correction,
    Correction { ..anns_correction, agent_id: "bo" },
    Correction { ..anns_correction, first_number: 0 },
  )
  outcome = each(Outcome.sent, Outcome.fine(review_by("sam")), Outcome.flagged(review_by("sam")))
  rule = rule_broken_by(desk_with_a_reply(), "sam", :senior, db => {
    save_first(edit db, anns_reply(outcome))
    db.corrections.put(first_reply, correction)
  })

  is_right = correction == anns_correction and outcome is :flagged(_)
  expect if is_right { rule == "" } else { rule.contains("begins with a flag") }
}

test "only a senior who could have flagged a reply drops its correction" {
  var before = desk_with_a_reply(:flagged(review_by("tess")))
  before.corrections.put(first_reply, anns_correction)
  (user_id, role) = (each("sam", "ann", "cy"), each(Role.agent, Role.senior))
  rule = rule_broken_by(before, user_id, role, db => db.corrections.remove(first_reply))
  expect if user_id == "sam" and role is :senior { rule == "" } else { rule.contains("drops it") }
}

test "a pass ends a correction only if its author or a senior submitted the draft after the flag" {
  (agent_id, is_by_senior) = each(("ann", false), ("bo", false), ("tess", true))
  first_number = each(1, 2)
  draft = Reply { ..anns_reply(:held), agent_id, is_by_senior }
  var before = desk_with_a_reply(:flagged(review_by("sam")))
  before.replies.put(("q", 1), Private(agent_id, draft))
  before.corrections.put(first_reply, Correction { ..anns_correction, first_number })
  rule = rule_broken_by(before, "sam", :senior, db => {
    enter(edit db, ("q", 1), Reply { ..draft, outcome: :passed(review_by("sam")) }, :passed)
    db.corrections.remove(first_reply)
  })

  expect if agent_id != "bo" and first_number == 1 {
    rule == ""
  } else {
    rule.contains("it's made")
  }
}
