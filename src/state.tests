// These tests break each rule in `State.rules` on purpose. The mutations never do, so nothing else
// would notice if a rule were weakened or removed. The same works for a rule that you add.

// Returns whether the rules let `user_id` make this edit, starting from a State with one topic.
fn is_allowed(user_id: Str, role: Int = 0, make_edit: fn(edit State)) -> Bool {
  var before = State {}
  before.topics.insert("billing", Topic { name: "Billing", hint: "" })
  var after = copy before, tx = saved_state.fake_tx(user_id, Moment.epoch(), role)
  make_edit(edit after)
  saved_state.run_rules(before, after, edit tx)
  tx.broken_rule is none  // It's an Error, whose text() is the rule's message, or else its name.
}

test "only an admin can set someone else's name" {
  expect is_allowed("ann", current => current.names.put("ann", "Ann"))
  expect not is_allowed("bo", current => current.names.put("ann", "Ann"))
  expect is_allowed("bo", Role.admin.rank(), current => current.names.put("ann", "Ann"))
}

test "a topic is never removed" {
  expect not is_allowed("ann", Role.admin.rank(), current => current.topics.remove("billing"))
}

test "only a senior changes the topics" {
  (id, topic) = (each("billing", "new"), Topic { name: "Gifts", hint: "" })
  expect is_allowed("sam", Role.senior.rank(), current => current.topics.put(id, topic))
  expect not is_allowed("ann", Role.agent.rank(), current => current.topics.put(id, topic))
}
