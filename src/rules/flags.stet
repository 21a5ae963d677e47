// The rules about checking replies that went straight out, and about correcting them. `State.rules`
// holds every change to them.
import server/saved_state { Tx }
import ../state { Correction, ReplyKey, State }
import ./caller
import ./conversations { has_just_gone_out }
import ./inside { message_at, question_at, reply_at }

pub fn enforce(before: State, after: State, edit tx: Tx) {
  kept_checkers = tx.keeps_rule(
    "only a senior who neither wrote a reply nor asked for it checks it",
    are_by_another_senior(before, after, tx.user_id, caller.is_senior(tx)),
  )
  proved require kept_checkers

  kept_spells = tx.keeps_rule(
    "a new reply says which spell of trust it belongs to",
    replies_record_their_spell(before, after),
  )
  proved require kept_spells

  kept_ranks = tx.keeps_rule(
    "a new reply says whether a senior submitted it",
    replies_record_their_rank(before, after, caller.is_senior(tx)),
  )
  proved require kept_ranks

  kept_corrections = tx.keeps_rule(
    "a correction begins with a flag, and is owed until it's made or another senior drops it",
    corrections_last_until_made_or_dropped(before, after, tx.user_id, caller.is_senior(tx)),
  )
  proved require kept_corrections

  kept_discretion = tx.keeps_rule(
    "a check or a dropped correction changes nothing in any conversation",
    leave_no_trace(before, after),
  )
  proved require kept_discretion

  // This isn't proved, since the prover can't count a range of an index.
  tx.guard_rule(
    "a flag on an older reply ends trust just if no draft has been returned since",
    go_by_the_dates_of_older_replies(before, after),
  )

  // This is proved, and never runs.
  if not tx.skips_proof {
    proved require corrections_end_when_made(before, after)
  }
}

fn are_by_another_senior(before: State, after: State, user_id: Str, is_senior: Bool) -> Bool {
  after.replies.all_changes(before.replies, (key, _, _) => {
    reply = reply_at(after, key) else return true
    may_check = is_another_senior(before, key, user_id, is_senior)
    match reply.outcome {
      :fine(review) | :flagged(review) => may_check and review.reviewer_id == user_id
      else => true
    }
  })
}

fn replies_record_their_spell(before: State, after: State) -> Bool {
  after.replies.all_changes(before.replies, (key, old_row, _) => {
    if old_row is not none { return true }
    reply = reply_at(after, key) else return true
    reply.restarts == before.restarts(reply.agent_id, reply.topic_id)
  })
}

fn go_by_the_dates_of_older_replies(before: State, after: State) -> Bool {
  after.replies.all_changes(before.replies, (key, _, _) => {
    reply = reply_at(after, key) else return true
    if reply.restarts is not none or reply.outcome is not :flagged(_) { return true }
    (agent_id, topic_id) = (reply.agent_id, reply.topic_id)
    is_restarted = after.restarts(agent_id, topic_id) != before.restarts(agent_id, topic_id)
    is_restarted == before.is_trusted_since(reply)
  })
}

fn replies_record_their_rank(before: State, after: State, is_senior: Bool) -> Bool {
  after.replies.all_changes(before.replies, (key, old_row, _) => {
    old_row is not none or reply_at(after, key)?.is_by_senior == is_senior
  })
}

fn corrections_last_until_made_or_dropped(
  before: State,
  after: State,
  user_id: Str,
  is_senior: Bool,
) -> Bool {
  after.corrections.all_changes(before.corrections, (key, old_row, new_row) => {
    if new_row is some(correction) { return comes_with_its_flag(before, after, key, correction) }
    correction = old_row else return true

    // A senior who sends or passes a reply isn't dropping anything.
    is_dropped = is_another_senior(before, key, user_id, is_senior)
      and after.replies.all_changes(before.replies, (_, _, _) => false)
    is_dropped or has_just_been_made(before, after, key.0, correction)
  })
}

spec fn corrections_end_when_made(before: State, after: State) -> Bool {
  every key: ReplyKey {
    every flagged_key: ReplyKey {
      if key.0 == flagged_key.0
          and has_just_gone_out(before, after, key)
          and after.corrections.row(flagged_key) is some(correction) {
        not makes(after, key, correction)
      }
    }
  }
}

// A correction also ends when a reply goes out, which does change the conversation.
fn leave_no_trace(before: State, after: State) -> Bool {
  checks_nothing = after.replies.all_changes(before.replies, (key, _, _) => {
    reply_at(after, key)?.outcome is not some(:fine(_) | :flagged(_))
  })

  drops_nothing = after.corrections.all_changes(before.corrections, (key, old_row, _) => {
    old_row is some(correction) and has_just_been_made(before, after, key.0, correction)
  })

  (checks_nothing and drops_nothing)
    or (after.questions.all_changes(before.questions, (_, _, _) => false)
      and after.messages.all_changes(before.messages, (_, _, _) => false))
}

fn comes_with_its_flag(before: State, after: State, key: ReplyKey, correction: Correction) -> Bool {
  reply = reply_at(after, key) else return false
  reply_at(before, key)?.outcome == :sent
    and reply.outcome is :flagged(_)
    and correction.agent_id == reply.agent_id
    and correction.first_number == before.replies.count_under(key.0)
}

fn has_just_been_made(before: State, after: State, id: Str, correction: Correction) -> Bool {
  question = question_at(before, id) else return false
  number = message_at(after, (id, question.message_count))?.reply_number else return false
  has_just_gone_out(before, after, (id, number)) and makes(after, (id, number), correction)
}

// The flagged reply's author or a senior submitted this one, after the flag.
fn makes(db: State, key: ReplyKey, correction: Correction) -> Bool {
  reply = reply_at(db, key) else return false
  key.1 >= correction.first_number and (reply.agent_id == correction.agent_id or reply.is_by_senior)
}

fn is_another_senior(db: State, key: ReplyKey, user_id: Str, is_senior: Bool) -> Bool {
  is_senior and reply_at(db, key)?.agent_id != user_id and db.questions.get(key.0)?.owner != user_id
}
