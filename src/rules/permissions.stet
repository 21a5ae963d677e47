// The rules about who may change names, topics, assignees and signatures.
import server/saved_state { Tx }
import ../state { State }
import ./caller

pub fn enforce(before: State, after: State, edit tx: Tx) {
  tx.guard_rule(
    "only an admin can set someone else's name",
    caller.is_admin(tx) or only_own_name_changes(before, after, tx.user_id),
  )

  kept_topics = tx.keeps_rule("a topic is never removed", topics_stay(before, after))
  proved require kept_topics

  kept_topic_editors = tx.keeps_rule(
    "only a senior changes the topics",
    caller.is_senior(tx) or topics_are_unchanged_or_first(before, after),
  )
  proved require kept_topic_editors

  kept_assignees = tx.keeps_rule(
    "agents only assign questions to themselves",
    assignees_are_volunteers(before, after, tx.user_id, caller.is_agent(tx)),
  )
  proved require kept_assignees

  kept_signatures = tx.keeps_rule(
    "only its owner sets or removes a signature, and never a customer",
    only_own_signature_changes(before, after, tx.user_id, caller.is_agent(tx)),
  )
  proved require kept_signatures
}

fn only_own_name_changes(before: State, after: State, user_id: Str) -> Bool {
  after.names.all_changes(before.names, (member_id, _, _) => member_id == user_id)
}

fn topics_stay(before: State, after: State) -> Bool {
  after.topics.all_changes(before.topics, (_, _, topic) => topic is not none)
}

// The server adds the first topics itself, before it takes any requests.
fn topics_are_unchanged_or_first(before: State, after: State) -> Bool {
  before.topics.size() == 0 or after.topics.all_changes(before.topics, (_, _, _) => false)
}

fn assignees_are_volunteers(before: State, after: State, user_id: Str, is_agent: Bool) -> Bool {
  after.assignees.all_changes(before.assignees, (_, _, agent_id) => {
    is_agent and (agent_id is none or agent_id == user_id)
  })
}

fn only_own_signature_changes(before: State, after: State, user_id: Str, is_agent: Bool) -> Bool {
  after.signatures.all_changes(before.signatures, (id, _, _) => is_agent and id == user_id)
}
