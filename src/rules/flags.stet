// The rules about checking replies that went straight out. `State.rules` holds every change to
// them.
import ../state { ReplyKey, State }
import ./inside { reply_at }

pub fn are_by_another_senior(before: State, after: State, user_id: Str, is_senior: Bool) -> Bool {
  after.replies.all_changes(before.replies, (key, _, _) => {
    reply = reply_at(after, key) else return true
    may_check = is_another_senior(before, key, user_id, is_senior)
    match reply.outcome {
      :fine(review) => may_check and review.reviewer_id == user_id
      :flagged(review) =>
        may_check and review.reviewer_id == user_id and not review.comment.is_blank()
      else => true
    }
  })
}

pub fn replies_record_their_spell(before: State, after: State) -> Bool {
  after.replies.all_changes(before.replies, (key, old_row, _) => {
    if old_row is not none { return true }
    reply = reply_at(after, key) else return true
    reply.restarts == before.restarts(reply.agent_id, reply.topic_id)
  })
}

fn is_another_senior(db: State, key: ReplyKey, user_id: Str, is_senior: Bool) -> Bool {
  is_senior and reply_at(db, key)?.agent_id != user_id and db.questions.get(key.0)?.owner != user_id
}
