import ../roles { Role }
import ../state { Topic }
import ./samples { rule_broken_by }

// This starts from a desk that has one topic.
fn is_allowed(user_id: Str, role: Role = :customer, make_edit: fn(edit State)) -> Bool {
  var before = State {}
  before.topics.insert("billing", Topic { name: "Billing", hint: "" })
  rule_broken_by(before, user_id, role, make_edit) == ""
}

test "only an admin can set someone else's name" {
  expect is_allowed("ann", db => db.names.put("ann", "Ann"))
  expect not is_allowed("bo", db => db.names.put("ann", "Ann"))
  expect is_allowed("bo", :admin, db => db.names.put("ann", "Ann"))
}

test "a topic is never removed" {
  expect not is_allowed("ann", :admin, db => db.topics.remove("billing"))
}

test "only a senior changes the topics" {
  (id, topic) = (each("billing", "new"), Topic { name: "Gifts", hint: "" })
  expect is_allowed("sam", :senior, db => db.topics.put(id, topic))
  expect not is_allowed("ann", :agent, db => db.topics.put(id, topic))
}

test "agents only assign questions to themselves" {
  expect is_allowed("ann", :agent, db => db.assignees.put("q", "ann"))
  expect not is_allowed("ann", :agent, db => db.assignees.put("q", "bo"))
  expect not is_allowed("cy", db => db.assignees.put("q", "cy"))
}

test "only its owner sets or removes a signature, and never a customer" {
  var before = State {}
  before.signatures.put("ann", "Ann Lee")
  (user_id, role, is_removed) = (each("ann", "bo"), each(Role.all), each(false, true))
  rule = rule_broken_by(before, user_id, role, db => {
    if is_removed { db.signatures.remove("ann") } else { db.signatures.put("ann", "Ann") }
  })

  expect if user_id == "ann" and role is not :customer {
    rule == ""
  } else {
    rule.contains("only its owner")
  }
}
