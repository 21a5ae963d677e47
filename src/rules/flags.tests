import ../conversation
import ../roles { Role }
import ../state { Outcome, Reply }
import ./samples {
  anns_correction, anns_reply, checking, cys_question, desk_with_a_reply, first_reply, now,
  review_by, rule_broken_by, save_first,
}

test "only a senior who neither wrote a reply nor asked for it checks it, in their own name" {
  (user_id, role) = (each("sam", "ann", "cy"), each(Role.agent, Role.senior))
  outcome = each(Outcome.fine(review_by(user_id)), Outcome.flagged(review_by(user_id)))
  rule = checking(desk_with_a_reply(), anns_reply(outcome), user_id, role)
  expect if user_id == "sam" and role is :senior { rule == "" } else { rule.contains("checks it") }
  expect checking(desk_with_a_reply(), anns_reply(outcome), "tess").contains("checks it")
}

test "a flag says why" {
  expect checking(desk_with_a_reply(), anns_reply(:fine(review_by("sam", "")))) == ""
  expect checking(desk_with_a_reply(), anns_reply(:flagged(review_by("sam", " "))))
    .contains("says why")
}

test "only a reply that went straight out is checked, once, and without changing a word" {
  checked = anns_reply(each(Outcome.fine(review_by("sam")), Outcome.flagged(review_by("sam"))))
  earlier = review_by("tess")
  for outcome in [
    Outcome.held,
    :passed(earlier),
    :returned(earlier),
    :fine(earlier),
    :flagged(earlier),
  ] {
    expect checking(desk_with_a_reply(outcome), checked) != ""
  }

  expect checking(desk_with_a_reply(checked.outcome), anns_reply(:sent)).contains("rewords")
  expect checking(desk_with_a_reply(), Reply { ..checked, text: "Goodbye" }).contains("rewords")
}

test "a check or a dropped correction changes nothing in any conversation" {
  is_drop = each(false, true)
  var before = desk_with_a_reply(if is_drop { Outcome.flagged(review_by("sam")) } else { :sent })
  if is_drop { before.corrections.put(first_reply, anns_correction) }
  rule = rule_broken_by(before, "sam", :senior, db => {
    if is_drop {
      db.corrections.remove(first_reply)
    } else {
      save_first(edit db, anns_reply(:fine(review_by("sam"))))
    }

    conversation.save(edit db, "q", cys_question.with_status(:closed, now))
  })

  expect rule.contains("a check or a dropped correction changes nothing")
}
