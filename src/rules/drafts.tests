import server/private_rows { Private }
import ../../share/text_limits { SavedWording, Signature }
import ../state { Message, Outcome }
import ./samples {
  anns_draft, beside_a_draft, cys_question, enter, now, passed_by, review_by, reviewing,
  rule_broken_by, submitting,
}

test "only an agent submits a reply, in their own name" {
  expect submitting(anns_draft) == ""
  expect submitting(anns_draft, role: :customer).contains("only an agent")
  expect submitting(anns_draft, user_id: "bo").contains("in their name")
  expect beside_a_draft("ann", :agent, db => db.replies.remove(("held", 0))).contains("it stays")
}

test "no reply overtakes a held draft" {
  number = each(1, 7)
  rule =
    beside_a_draft("ann", :agent, db => enter(edit db, ("held", number), anns_draft, :submitted))
  expect rule.contains("overtakes")
}

test "only another senior reviews, and a return says why" {
  expect reviewing(passed_by("sam")) == ""
  expect reviewing(passed_by("sam"), role: :agent).contains("another senior")
  expect reviewing(passed_by("ann"), user_id: "ann").contains("another senior")
  expect reviewing(passed_by("tess")).contains("another senior")
  expect reviewing(Reply { ..anns_draft, outcome: :sent }).contains("another senior")

  outcome = Outcome.returned(review_by("sam", " "))
  expect reviewing(Reply { ..anns_draft, outcome }, :returned).contains("says why")
}

test "a reviewer can't change the wording" {
  reworded = Private("ann", Reply { ..anns_draft, text: "Goodbye", rewordings: 1 })
  expect beside_a_draft("ann", :agent, db => db.replies.put(("held", 0), reworded)) == ""
  expect beside_a_draft("sam", :senior, db => db.replies.put(("held", 0), reworded))
    .contains("rewords")
  expect reviewing(Reply { ..passed_by("sam"), text: "Goodbye" }).contains("rewords")
}

test "a rewording is counted just if it changes something" {
  text: SavedWording = each("Hello", "Goodbye")
  rewordings = each(0, 1, 2)
  reworded = Private("ann", Reply { ..anns_draft, text, rewordings })
  rule = beside_a_draft("ann", :agent, db => db.replies.put(("held", 0), reworded))
  is_right = rewordings == (if text == "Hello" { 0 } else { 1 })
  expect if is_right { rule == "" } else { rule.contains("text or signature is counted") }
}

test "a reply has its author's signature, and nobody else's" {
  var before = State {}
  before.questions.insert("q", Private("cy", cys_question))
  before.signatures.put("ann", "Ann")
  before.signatures.put("sam", "Sam")
  is_rewording = each(false, true)
  if is_rewording {
    enter(edit before, ("q", 0), Reply { ..anns_draft, text: "Hi" }, :submitted)
  }

  signature: Signature? = each(none, some("Ann"), some("Sam"))
  reply = Reply { ..anns_draft, signature }
  rule = rule_broken_by(before, "ann", :agent, db => {
    if is_rewording {
      db.replies.put(("q", 0), Private("ann", Reply { ..reply, rewordings: 1 }))
    } else {
      enter(edit db, ("q", 0), reply, :submitted)
    }
  })

  expect if signature == "Ann" { rule == "" } else { rule.contains("that its author had") }
}

test "a pass doesn't sign a draft, and its message gets no signature of its own" {
  expect reviewing(Reply { ..passed_by("sam"), signature: "Sam" }).contains("rewords")
  message = Message { author_id: "ann", text: "Hello\n\nAnn", sent_at: now, reply_number: 0 }
  rule = beside_a_draft("sam", :senior, db => {
    enter(edit db, ("held", 0), passed_by("sam"), :passed)
    db.messages.put(("held", 0), Private("cy", message))
  })

  expect rule.contains("has just gone out")
}
