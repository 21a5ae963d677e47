// The topics that questions are asked under, and that trust is earned in.
import calls { Edit }
import unicode
import server/backend { Tx, User }
import server/rules
import ../share/blanks { as_read, looks_blank }
import ../share/text_limits { TopicHint, TopicName, topic_name_refusal }
import ./access
import ./state { database, State }

pub data Details { name: TopicName, hint: TopicHint }
pub data Topic { key id: Text, details: Details, is_retired: Bool }

const first_topics: List<state.Topic> = [
  state.Topic { name: "Billing", hint: "Charges, invoices and refunds" },
  state.Topic { name: "Delivery", hint: "Late, lost or damaged parcels" },
  state.Topic { name: "Products", hint: "Sizes, stock and how things work" },
  state.Topic { name: "Account", hint: "Signing in and your details" },
]

// Nobody can ask anything without a topic, so a new desk starts with a few.
pub fn add_first_topics() {
  database.change(rules.no_caller(), (db, tx) => {
    if db.topics.size() > 0 { return }
    for topic in first_topics { db.topics.insert(tx.new_id(), topic) }
  })
}

export query list(user: User, db: State) -> List<Topic> {
  access.topics(db, user).map(((id, topic)) => Topic {
    id,
    details: Details { name: topic.name, hint: topic.hint },
    is_retired: topic.is_retired,
  })
}

export mutation add(user: User, edit db: State, edit tx: Tx, details: Details) {
  access.check_senior(user)
  id = tx.new_id()
  check_name(db, id, details.name)
  db.topics.insert(id, state.Topic { name: details.name, hint: details.hint })
}

export mutation update(user: User, edit db: State, id: Text, change: Edit<Details>) -> Details {
  access.check_senior(user)
  topic = access.topic(db, id)
  details = change.over(Details { name: topic.name, hint: topic.hint })
  check_name(db, id, details.name)
  db.topics.put(id, state.Topic { ..topic, name: details.name, hint: details.hint })
  details
}

export mutation set_retired(user: User, edit db: State, id: Text, is_retired: Bool) {
  access.check_senior(user)
  db.topics.put(id, state.Topic { ..access.topic(db, id), is_retired })
  if db.topics.all().values().all(topic => topic.is_retired) {
    fail calls.invalid("Customers need at least one topic to ask under.")
  }
}

fn check_name(db: State, id: Str, name: Str) {
  claim if succeeds { not looks_blank(name) }

  // Details can't rule this out, since it also shows the names that earlier builds accepted.
  if looks_blank(name) { fail calls.invalid(topic_name_refusal, field: "name") }

  for row in db.topics.all() {
    if row.key() != id and name_key(row.value().name) == name_key(name) {
      fail calls.invalid("There's already a topic with that name.", field: "name")
    }
  }
}

fn name_key(name: Str) -> Text { unicode.name_key(as_read(name)) }
