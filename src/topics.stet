// The topics that questions are asked under, and that trust is earned in.
import server/backend { User }
import server/rules
import ./access
import ./state { database, State }

pub type TopicName = state.TopicName
pub type TopicHint = state.TopicHint

pub data Topic { key id: Text, name: TopicName, hint: TopicHint, is_retired: Bool }

const first_topics: List<state.Topic> = [
  state.Topic { name: "Billing", hint: "Charges, invoices and refunds" },
  state.Topic { name: "Delivery", hint: "Late, lost or damaged parcels" },
  state.Topic { name: "Products", hint: "Sizes, stock and how things work" },
  state.Topic { name: "Account", hint: "Signing in and your details" },
]

// Nobody can ask anything without a topic, so a new desk starts with a few.
pub fn add_first_topics() {
  if database.state().topics.size() > 0 { return }
  database.change(rules.no_caller(), (db, tx) => {
    for topic in first_topics { db.topics.insert(tx.new_id(), topic) }
  })
}

export query list(user: User, db: State) -> List<Topic> {
  access.topics(db, user).map(((id, topic)) => Topic {
    id,
    name: topic.name,
    hint: topic.hint,
    is_retired: topic.is_retired,
  })
}
