import server/private_rows { Private }
import ../../share/text_limits { SavedWording }
import ../roles { Role }
import ../state { Message, Question }
import ./samples { anns_draft, beside_a_draft, cys_question, enter, now, passed_by, rule_broken_by }

// This starts from a desk at which Cy has asked "q", and written one message.
fn broken_rule(user_id: Str, role: Role = :customer, make_edit: fn(edit State)) -> Text {
  var before = State {}
  add_message(edit before, 0, message_from("cy", "Help!"))
  rule_broken_by(before, user_id, role, make_edit)
}

fn is_allowed(user_id: Str, role: Role = :customer, make_edit: fn(edit State)) -> Bool {
  broken_rule(user_id, role, make_edit) == ""
}

fn question_from(
  customer_id: Str,
  topic_id: Str = "billing",
  message_count: Int = 0,
) -> Private<Question> {
  Private(customer_id, Question { ..cys_question, customer_id, topic_id, message_count })
}

fn add_message(edit db: State, position: Int, message: Private<Message>) {
  db.messages.put(("q", position), message)
  db.questions.put("q", question_from("cy", message_count: position + 1))
}

fn message_from(author_id: Str, text: SavedWording) -> Private<Message> {
  Private(author_id, Message { author_id, text, sent_at: now })
}

test "a question stays with the customer who asked it" {
  expect is_allowed("di", db => db.questions.put("new", question_from("di")))
  rules = [
    broken_rule("di", db => db.questions.put("new", question_from("cy"))),
    broken_rule("di", db => db.questions.put("q", question_from("di"))),
    broken_rule("cy", db => db.questions.remove("q")),
  ]
  expect rules.all(rule => rule.contains("stays with the customer"))
}

test "a customer changes only their own questions" {
  renamed = Private("cy", Question { ..cys_question, subject: "Mine", message_count: 1 })
  expect is_allowed("cy", db => db.questions.put("q", renamed))
  expect not is_allowed("di", db => db.questions.put("q", renamed))
}

test "only a senior moves a question to another topic" {
  moved = question_from("cy", "delivery", message_count: 1)
  expect is_allowed("sam", :senior, db => db.questions.put("q", moved))
  expect not is_allowed("ann", :agent, db => db.questions.put("q", moved))
}

test "a message is never changed or removed" {
  rules = [
    broken_rule("cy", db => db.messages.put(("q", 0), message_from("cy", "Hi"))),
    broken_rule("cy", db => db.messages.remove(("q", 0))),
  ]
  expect rules.all(rule => rule.contains("never changed or removed"))
}

test "only the customer writes a message that isn't a reply" {
  expect is_allowed("cy", db => add_message(edit db, 1, message_from("cy", "Hi")))
  forged = message_from(each("cy", "di"), "Hi")
  expect not is_allowed("di", db => add_message(edit db, 1, forged))
  rule = broken_rule("di", :admin, db => add_message(edit db, 1, forged))
  expect rule.contains("the customer's own")
}

test "a new message comes at the end of its conversation, and is counted" {
  message = message_from("cy", "Hi")
  expect not is_allowed("cy", db => add_message(edit db, 2, message))
  expect not is_allowed("cy", db => db.messages.put(("q", 1), message))
  miscounted = question_from("cy", message_count: each(0, 2))
  expect not is_allowed("cy", db => db.questions.put("q", miscounted))
}

// ## Replies

test "the customer gets a reply only when it's passed, and in its own words" {
  message = Message { author_id: "ann", text: "Hello", sent_at: now, reply_number: 0 }
  too_soon =
    beside_a_draft("sam", :senior, db => db.messages.put(("held", 0), Private("cy", message)))
  expect too_soon.contains("has just gone out")

  other_words = beside_a_draft("sam", :senior, db => {
    enter(edit db, ("held", 0), passed_by("sam"), :passed)
    db.messages.put(("held", 0), Private("cy", Message { ..message, text: "Goodbye" }))
  })

  expect other_words.contains("has just gone out")

  lost = beside_a_draft("sam", :senior, db => {
    enter(edit db, ("held", 0), passed_by("sam"), :passed)
    db.messages.remove(("held", 0))
  })

  expect lost.contains("reaches the customer")
}

test "a held draft doesn't show in the question's status" {
  rule = beside_a_draft("ann", :agent, db => {
    enter(edit db, ("new", 0), anns_draft, :submitted)
    db.questions.put("new", Private("cy", cys_question.with_status(:answered, now)))
  })

  expect rule.contains("a draft changes nothing")
}
