// The rules about earning and losing trust, which is kept in each agent's record for each topic.
import server/saved_state { Tx }
import ../../share/trust { Event }
import ../state { Reply, ReplyKey, State }
import ./inside { question_at, reply_at }

pub fn enforce(before: State, after: State, edit tx: Tx) {
  kept_holds = tx.keeps_rule(
    "only its author's record in the topic decides whether a reply is held",
    are_held_by_the_record_alone(before, after),
  )
  proved require kept_holds

  kept_spells = tx.keeps_rule(
    "a new reply says which spell of trust it belongs to",
    replies_record_their_spell(before, after),
  )
  proved require kept_spells

  kept_counts = tx.keeps_rule(
    "each submission, pass and return is counted once, and so is a flag that ends trust",
    are_each_counted(before, after),
  )
  proved require kept_counts

  kept_records =
    tx.keeps_rule("nothing else changes a record", are_all_that_is_counted(before, after))
  proved require kept_records

  // This isn't proved, since the prover can't count a range of an index.
  tx.guard_rule(
    "a flag on an older reply ends trust just if no draft has been returned since",
    go_by_the_dates_of_older_replies(before, after),
  )
}

fn are_held_by_the_record_alone(before: State, after: State) -> Bool {
  after.replies.all_changes(before.replies, (key, old_row, _) => {
    if old_row is not none { return true }
    reply = reply_at(after, key) else return true
    route = before.standing(reply.agent_id, reply.topic_id).route()
    question_at(before, key.0)?.topic_id == reply.topic_id
      and reply.route == route
      and (if route is :straight_out { reply.outcome is :sent } else { reply.outcome is :held })
  })
}

fn replies_record_their_spell(before: State, after: State) -> Bool {
  after.replies.all_changes(before.replies, (key, old_row, _) => {
    if old_row is not none { return true }
    reply = reply_at(after, key) else return true
    reply.restarts == before.restarts(reply.agent_id, reply.topic_id)
  })
}

fn are_each_counted(before: State, after: State) -> Bool {
  after.replies.all_changes(before.replies, (key, _, _) => {
    reply = reply_at(after, key) else return true
    event = event_between(before, after, key, reply) else return true
    record = after.records.get((reply.agent_id, reply.topic_id)) else return false
    restarts = before.restarts(reply.agent_id, reply.topic_id)
    record.standing == before.standing(reply.agent_id, reply.topic_id).after(event)
      and record.last_counted == key
      and restarts.checked_add(if event is :returned | :flagged { 1 } else { 0 }) == record.restarts
  })
}

fn are_all_that_is_counted(before: State, after: State) -> Bool {
  after.records.all_changes(before.records, ((agent_id, topic_id), _, new_record) => {
    record = new_record else return false
    reply = reply_at(after, record.last_counted) else return false
    reply.agent_id == agent_id
      and reply.topic_id == topic_id
      and event_between(before, after, record.last_counted, reply) is not none
  })
}

fn event_between(before: State, after: State, key: ReplyKey, reply: Reply) -> Event? {
  previous = reply_at(before, key) else return :submitted
  match (previous.outcome, reply.outcome) {
    (:held, :passed(_)) => :passed
    (:held, :returned(_)) => :returned
    (:sent, :flagged(_)) if ends_its_spell(before, after, reply) => :flagged
    else => none
  }
}

// A reply with no count of restarts may be from an earlier spell too. The next function says when.
fn ends_its_spell(before: State, after: State, reply: Reply) -> Bool {
  restarts = before.restarts(reply.agent_id, reply.topic_id)
  before.standing(reply.agent_id, reply.topic_id) is :trusted(_)
    and (reply.restarts else 0) == restarts
    and (reply.restarts is not none or after.restarts(reply.agent_id, reply.topic_id) != restarts)
}

fn go_by_the_dates_of_older_replies(before: State, after: State) -> Bool {
  after.replies.all_changes(before.replies, (key, _, _) => {
    reply = reply_at(after, key) else return true
    if reply.restarts is not none or reply.outcome is not :flagged(_) { return true }
    (agent_id, topic_id) = (reply.agent_id, reply.topic_id)
    is_restarted = after.restarts(agent_id, topic_id) != before.restarts(agent_id, topic_id)
    is_restarted == before.is_trusted_since(reply)
  })
}
