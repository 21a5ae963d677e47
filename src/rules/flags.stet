// The rules about checking the replies that went straight out.
import server/saved_state { Tx }
import ../state { ReplyKey, State }
import ./caller
import ./corrections { has_just_been_made }
import ./inside { reply_at }

pub fn enforce(before: State, after: State, edit tx: Tx) {
  kept_checkers = tx.keeps_rule(
    "only a senior who neither wrote a reply nor asked for it checks it",
    are_by_another_senior(before, after, tx.user_id, caller.is_senior(tx)),
  )
  proved require kept_checkers

  kept_discretion = tx.keeps_rule(
    "a check or a dropped correction changes nothing in any conversation",
    leave_no_trace(before, after),
  )
  proved require kept_discretion
}

fn are_by_another_senior(before: State, after: State, user_id: Str, is_senior: Bool) -> Bool {
  after.replies.all_changes(before.replies, (key, _, _) => {
    reply = reply_at(after, key) else return true
    may_check = is_another_senior(before, key, user_id, is_senior)
    match reply.outcome {
      :fine(review) | :flagged(review) => may_check and review.reviewer_id == user_id
      else => true
    }
  })
}

// A correction also ends when a reply goes out, which does change the conversation.
fn leave_no_trace(before: State, after: State) -> Bool {
  checks_nothing = after.replies.all_changes(before.replies, (key, _, _) => {
    reply_at(after, key)?.outcome is not some(:fine(_) | :flagged(_))
  })

  drops_nothing = after.corrections.all_changes(before.corrections, (key, old_row, _) => {
    old_row is some(correction) and has_just_been_made(before, after, key.0, correction)
  })

  (checks_nothing and drops_nothing)
    or (after.questions.all_changes(before.questions, (_, _, _) => false)
      and after.messages.all_changes(before.messages, (_, _, _) => false))
}

pub fn is_another_senior(db: State, key: ReplyKey, user_id: Str, is_senior: Bool) -> Bool {
  is_senior and reply_at(db, key)?.agent_id != user_id and db.questions.get(key.0)?.owner != user_id
}
