// These tests break each rule in `State.rules` on purpose.
import unicode
import ../share/text_limits { SavedWording }
import ./rules/samples { anns_draft, rule_broken_by }

fn is_allowed(user_id: Str, role: Int = 0, make_edit: fn(edit State)) -> Bool {
  broken_rule(user_id, role, make_edit) == ""
}

// This starts from a State in which Cy has asked about billing.
fn broken_rule(user_id: Str, role: Int = 0, make_edit: fn(edit State)) -> Text {
  var before = State {}
  before.topics.insert("billing", Topic { name: "Billing", hint: "" })
  add_message(edit before, 0, message_from("cy", "Help!"))
  rule_broken_by(before, user_id, roles.with_rank(role), make_edit)
}

fn question_from(
  customer_id: Str,
  topic_id: Str = "billing",
  message_count: Int = 0,
) -> Private<Question> {
  question = Question { customer_id, topic_id, subject: "Hi", since: Moment.epoch(), message_count }
  Private(customer_id, question)
}

fn add_message(edit db: State, position: Int, message: Private<Message>) {
  db.messages.put(("q", position), message)
  db.questions.put("q", question_from("cy", message_count: position + 1))
}

fn message_from(author_id: Str, text: SavedWording) -> Private<Message> {
  Private(author_id, Message { author_id, text, sent_at: Moment.epoch() })
}

test "only an admin can set someone else's name" {
  expect is_allowed("ann", current => current.names.put("ann", "Ann"))
  expect not is_allowed("bo", current => current.names.put("ann", "Ann"))
  expect is_allowed("bo", Role.admin.rank(), current => current.names.put("ann", "Ann"))
}

test "a topic is never removed" {
  expect not is_allowed("ann", Role.admin.rank(), current => current.topics.remove("billing"))
}

test "only a senior changes the topics" {
  (id, topic) = (each("billing", "new"), Topic { name: "Gifts", hint: "" })
  expect is_allowed("sam", Role.senior.rank(), current => current.topics.put(id, topic))
  expect not is_allowed("ann", Role.agent.rank(), current => current.topics.put(id, topic))
}

test "a question stays with the customer who asked it" {
  expect is_allowed("di", current => current.questions.put("new", question_from("di")))
  rules = [
    broken_rule("di", current => current.questions.put("new", question_from("cy"))),
    broken_rule("di", current => current.questions.put("q", question_from("di"))),
    broken_rule("cy", current => current.questions.remove("q")),
  ]
  expect rules.all(rule => rule.contains("stays with the customer"))
}

test "a customer changes only their own questions" {
  renamed = Private("cy", Question {
    customer_id: "cy",
    topic_id: "billing",
    subject: "Mine",
    since: Moment.epoch(),
    message_count: 1,
  })

  expect is_allowed("cy", current => current.questions.put("q", renamed))
  expect not is_allowed("di", current => current.questions.put("q", renamed))
}

test "a message is never changed or removed" {
  rules = [
    broken_rule("cy", current => current.messages.put(("q", 0), message_from("cy", "Hi"))),
    broken_rule("cy", current => current.messages.remove(("q", 0))),
  ]
  expect rules.all(rule => rule.contains("never changed or removed"))
}

test "only the customer writes a message that isn't a reply" {
  expect is_allowed("cy", current => add_message(edit current, 1, message_from("cy", "Hi")))
  forged = message_from(each("cy", "di"), "Hi")
  expect not is_allowed("di", current => add_message(edit current, 1, forged))
  rule = broken_rule("di", Role.admin.rank(), current => add_message(edit current, 1, forged))
  expect rule.contains("the customer's own")
}

test "a new message comes at the end of its conversation, and is counted" {
  message = message_from("cy", "Hi")
  expect not is_allowed("cy", current => add_message(edit current, 2, message))
  expect not is_allowed("cy", current => current.messages.put(("q", 1), message))
  miscounted = question_from("cy", message_count: each(0, 2))
  expect not is_allowed("cy", current => current.questions.put("q", miscounted))
}

test "only a senior moves a question to another topic" {
  moved = question_from("cy", "delivery", message_count: 1)
  expect is_allowed("sam", Role.senior.rank(), current => current.questions.put("q", moved))
  expect not is_allowed("ann", Role.agent.rank(), current => current.questions.put("q", moved))
}

test "agents only assign questions to themselves" {
  expect is_allowed("ann", Role.agent.rank(), current => current.assignees.put("q", "ann"))
  expect not is_allowed("ann", Role.agent.rank(), current => current.assignees.put("q", "bo"))
  expect not is_allowed("cy", current => current.assignees.put("q", "cy"))
}

test "only its owner sets or removes a signature, and never a customer" {
  var before = State {}
  before.signatures.put("ann", "Ann Lee")
  (user_id, role, is_removed) = (each("ann", "bo"), each(Role.all), each(false, true))
  rule = rule_broken_by(before, user_id, role, db => {
    if is_removed { db.signatures.remove("ann") } else { db.signatures.put("ann", "Ann") }
  })

  expect if user_id == "ann" and role is not :customer {
    rule == ""
  } else {
    rule.contains("only its owner")
  }
}

// Each character that's white space or invisible, and one that's neither.
fn odd_chars() -> List<Char> {
  codes = List.filled_by(0x10000, code => code).filter_map(code => Char.of(code))
  codes.filter(char => char.is_space() or blanks.is_invisible(char) or char == 'é')
}

test "a signature's blank line replaces just what would be trimmed from a signature" {
  set_time_limit(2m)
  for last in odd_chars() {
    for ending in ["{last}", "\n{last}\n", "{last}\u{a0} {last}", "\u{3000}\u{200e}{last}"] {
      text = SavedWording.of("\u{a0}Yes.{ending}") else panic("it's short")
      reply = Reply { ..anns_draft, text }
      expect reply.signed_text() == reply.text
      signed = Reply { ..reply, signature: "Ann" }.signed_text()
      expect signed == "\u{a0}{unicode.trim(reply.text)}\n\nAnn"
    }
  }
}
