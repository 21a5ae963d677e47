import server/private_rows { Private }
import ../../share/text_limits { SavedWording, Signature }
import ../roles { Role }
import ../state { Message, Outcome, Record }
import ./samples { anns_draft, cys_question, enter, now, review_by, rule_broken_by }

fn passed_by(reviewer_id: Str) -> Reply {
  Reply { ..anns_draft, outcome: :passed(review_by(reviewer_id, "")) }
}

// Cy has asked the questions "new" and "held", and Ann has a draft waiting on the second. Returns
// the name of the first rule that the edit breaks, or "".
fn broken_rule(user_id: Str, role: Role, make_edit: fn(edit State)) -> Text {
  var before = State {}
  for id in ["new", "held"] { before.questions.insert(id, Private("cy", cys_question)) }
  enter(edit before, ("held", 0), anns_draft, :submitted)
  rule_broken_by(before, user_id, role, make_edit)
}

fn submitting(reply: Reply, user_id: Str = "ann", role: Role = :agent) -> Text {
  broken_rule(user_id, role, db => enter(edit db, ("new", 0), reply, :submitted))
}

fn reviewing(
  reply: Reply,
  event: Event = :passed,
  user_id: Str = "sam",
  role: Role = :senior,
) -> Text {
  broken_rule(user_id, role, db => enter(edit db, ("held", 0), reply, event))
}

test "only an agent submits a reply, in their own name" {
  expect submitting(anns_draft) == ""
  expect submitting(anns_draft, role: :customer).contains("only an agent")
  expect submitting(anns_draft, user_id: "bo").contains("in their name")
  expect broken_rule("ann", :agent, db => db.replies.remove(("held", 0))).contains("it stays")
}

test "a beginner's reply is held, under the question's own topic" {
  reply = each(
    Reply { ..anns_draft, outcome: :sent },
    Reply { ..anns_draft, outcome: :sent, route: :straight_out },
    Reply { ..anns_draft, topic_id: "delivery" },
    passed_by("sam"),
  )
  expect submitting(reply, role: each(Role.agent, Role.admin)).contains("whether a reply is held")
}

test "a new reply says which spell of trust it belongs to" {
  expect submitting(Reply { ..anns_draft, restarts: each(none, some(1)) }).contains("which spell")
}

test "a new reply says whether a senior submitted it" {
  (role, is_by_senior) = (each(Role.agent, Role.senior), each(false, true))
  rule = submitting(Reply { ..anns_draft, is_by_senior }, role: role)
  expect if is_by_senior == (role is :senior) {
    rule == ""
  } else {
    rule.contains("whether a senior")
  }
}

test "no reply overtakes a held draft" {
  number = each(1, 7)
  rule = broken_rule("ann", :agent, db => enter(edit db, ("held", number), anns_draft, :submitted))
  expect rule.contains("overtakes")
}

test "only another senior reviews, and a return says why" {
  expect reviewing(passed_by("sam")) == ""
  expect reviewing(passed_by("sam"), role: :agent).contains("another senior")
  expect reviewing(passed_by("ann"), user_id: "ann").contains("another senior")
  expect reviewing(passed_by("tess")).contains("another senior")
  expect reviewing(Reply { ..anns_draft, outcome: :sent }).contains("another senior")

  outcome = Outcome.returned(review_by("sam", " "))
  expect reviewing(Reply { ..anns_draft, outcome }, :returned).contains("says why")
}

test "a reviewer can't change the wording" {
  reworded = Private("ann", Reply { ..anns_draft, text: "Goodbye", rewordings: 1 })
  expect broken_rule("ann", :agent, db => db.replies.put(("held", 0), reworded)) == ""
  expect broken_rule("sam", :senior, db => db.replies.put(("held", 0), reworded))
    .contains("rewords")
  expect reviewing(Reply { ..passed_by("sam"), text: "Goodbye" }).contains("rewords")
}

test "a rewording is counted just if it changes something" {
  text: SavedWording = each("Hello", "Goodbye")
  rewordings = each(0, 1, 2)
  reworded = Private("ann", Reply { ..anns_draft, text, rewordings })
  rule = broken_rule("ann", :agent, db => db.replies.put(("held", 0), reworded))
  is_right = rewordings == (if text == "Hello" { 0 } else { 1 })
  expect if is_right { rule == "" } else { rule.contains("text or signature is counted") }
}

test "a reply has its author's signature, and nobody else's" {
  var before = State {}
  before.questions.insert("q", Private("cy", cys_question))
  before.signatures.put("ann", "Ann")
  before.signatures.put("sam", "Sam")
  is_rewording = each(false, true)
  if is_rewording {
    enter(edit before, ("q", 0), Reply { ..anns_draft, text: "Hi" }, :submitted)
  }

  signature: Signature? = each(none, some("Ann"), some("Sam"))
  reply = Reply { ..anns_draft, signature }
  rule = rule_broken_by(before, "ann", :agent, db => {
    if is_rewording {
      db.replies.put(("q", 0), Private("ann", Reply { ..reply, rewordings: 1 }))
    } else {
      enter(edit db, ("q", 0), reply, :submitted)
    }
  })

  expect if signature == "Ann" { rule == "" } else { rule.contains("that its author had") }
}

test "a pass doesn't sign a draft, and its message gets no signature of its own" {
  expect reviewing(Reply { ..passed_by("sam"), signature: "Sam" }).contains("rewords")
  message = Message { author_id: "ann", text: "Hello\n\nAnn", sent_at: now, reply_number: 0 }
  rule = broken_rule("sam", :senior, db => {
    enter(edit db, ("held", 0), passed_by("sam"), :passed)
    db.messages.put(("held", 0), Private("cy", message))
  })

  expect rule.contains("has just gone out")
}

test "a record follows each event once, and nothing else" {
  expect reviewing(passed_by("sam"), each(Event.submitted, Event.returned)).contains("counted once")

  key: (Text, Text) = ("ann", "billing")
  gift = Record { standing: :trusted(0), last_counted: ("held", 0) }
  expect broken_rule("sam", :admin, db => db.records.put(key, gift)).contains("nothing else")
  expect broken_rule("sam", :admin, db => db.records.remove(key)).contains("nothing else")
}

test "the customer gets a reply only when it's passed, and in its own words" {
  message = Message { author_id: "ann", text: "Hello", sent_at: now, reply_number: 0 }
  too_soon = broken_rule("sam", :senior, db => db.messages.put(("held", 0), Private("cy", message)))
  expect too_soon.contains("has just gone out")

  other_words = broken_rule("sam", :senior, db => {
    enter(edit db, ("held", 0), passed_by("sam"), :passed)
    db.messages.put(("held", 0), Private("cy", Message { ..message, text: "Goodbye" }))
  })

  expect other_words.contains("has just gone out")

  lost = broken_rule("sam", :senior, db => {
    enter(edit db, ("held", 0), passed_by("sam"), :passed)
    db.messages.remove(("held", 0))
  })

  expect lost.contains("reaches the customer")
}

test "a held draft doesn't show in the question's status" {
  rule = broken_rule("ann", :agent, db => {
    enter(edit db, ("new", 0), anns_draft, :submitted)
    db.questions.put("new", Private("cy", cys_question.with_status(:answered, now)))
  })

  expect rule.contains("a draft changes nothing")
}
