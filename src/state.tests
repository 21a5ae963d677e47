// These tests break each rule in `State.rules` on purpose. The mutations never do, so nothing else
// would notice if a rule were weakened or removed. The same works for a rule that you add.

// Returns the name of the first rule that the edit breaks, or "".
pub fn rule_broken_by(before: State, user_id: Str, role: Role, make_edit: fn(edit State)) -> Text {
  var after = copy before, tx = saved_state.fake_tx(user_id, Moment.epoch(), role.rank())
  make_edit(edit after)
  saved_state.run_rules(before, after, edit tx)
  if tx.broken_rule is some(rule) { "{rule.text()}" } else { "" }
}

// Returns whether the rules let `user_id` make this edit, starting from a State in which Cy has
// asked about billing.
fn is_allowed(user_id: Str, role: Int = 0, make_edit: fn(edit State)) -> Bool {
  var before = State {}
  before.topics.insert("billing", Topic { name: "Billing", hint: "" })
  before.questions.insert("q", question_from("cy"))
  before.messages.insert(("q", 0), message_from("cy", "Help!"))
  rule_broken_by(before, user_id, roles.with_rank(role), make_edit) == ""
}

fn question_from(customer_id: Str, topic_id: Str = "billing") -> Private<Question> {
  question = Question { customer_id, topic_id, subject: "Hi", since: Moment.epoch() }
  Private(customer_id, question)
}

fn message_from(author_id: Str, text: Wording) -> Private<Message> {
  Private(author_id, Message { author_id, text, sent_at: Moment.epoch() })
}

test "only an admin can set someone else's name" {
  expect is_allowed("ann", current => current.names.put("ann", "Ann"))
  expect not is_allowed("bo", current => current.names.put("ann", "Ann"))
  expect is_allowed("bo", Role.admin.rank(), current => current.names.put("ann", "Ann"))
}

test "a topic is never removed" {
  expect not is_allowed("ann", Role.admin.rank(), current => current.topics.remove("billing"))
}

test "only a senior changes the topics" {
  (id, topic) = (each("billing", "new"), Topic { name: "Gifts", hint: "" })
  expect is_allowed("sam", Role.senior.rank(), current => current.topics.put(id, topic))
  expect not is_allowed("ann", Role.agent.rank(), current => current.topics.put(id, topic))
}

test "a question stays with the customer who asked it" {
  expect is_allowed("di", current => current.questions.put("new", question_from("di")))
  expect not is_allowed("di", current => current.questions.put("new", question_from("cy")))
  expect not is_allowed("di", current => current.questions.put("q", question_from("di")))
  expect not is_allowed("cy", current => current.questions.remove("q"))
}

test "a message is never changed or removed" {
  expect not is_allowed("cy", current => current.messages.put(("q", 0), message_from("cy", "Hi")))
  expect not is_allowed("cy", current => current.messages.remove(("q", 0)))
}

test "only the customer writes a message that isn't a reply" {
  expect is_allowed("cy", current => current.messages.put(("q", 1), message_from("cy", "Hi")))
  forged = message_from(each("cy", "di"), "Hi")
  expect not is_allowed("di", current => current.messages.put(("q", 1), forged))
}

test "only a senior moves a question to another topic" {
  moved = question_from("cy", "delivery")
  expect is_allowed("sam", Role.senior.rank(), current => current.questions.put("q", moved))
  expect not is_allowed("ann", Role.agent.rank(), current => current.questions.put("q", moved))
}

test "agents only assign questions to themselves" {
  expect is_allowed("ann", Role.agent.rank(), current => current.assignees.put("q", "ann"))
  expect not is_allowed("ann", Role.agent.rank(), current => current.assignees.put("q", "bo"))
  expect not is_allowed("cy", current => current.assignees.put("q", "cy"))
}
