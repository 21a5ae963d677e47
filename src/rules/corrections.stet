// The rules about the corrections that flags leave owed.
import server/saved_state { Tx }
import ../state { Correction, ReplyKey, State }
import ./caller
import ./conversations { has_just_gone_out }
import ./flags { is_another_senior }
import ./inside { message_at, question_at, reply_at }

pub fn enforce(before: State, after: State, edit tx: Tx) {
  kept_ranks = tx.keeps_rule(
    "a new reply says whether a senior submitted it",
    replies_record_their_rank(before, after, caller.is_senior(tx)),
  )
  proved require kept_ranks

  kept_corrections = tx.keeps_rule(
    "a correction begins with a flag, and is owed until it's made or another senior drops it",
    corrections_last_until_made_or_dropped(before, after, tx.user_id, caller.is_senior(tx)),
  )
  proved require kept_corrections

  // This is proved, and never runs.
  if not tx.skips_proof {
    proved require corrections_end_when_made(before, after)
  }
}

fn replies_record_their_rank(before: State, after: State, is_senior: Bool) -> Bool {
  after.replies.all_changes(before.replies, (key, old_row, _) => {
    old_row is not none or reply_at(after, key)?.is_by_senior == is_senior
  })
}

fn corrections_last_until_made_or_dropped(
  before: State,
  after: State,
  user_id: Str,
  is_senior: Bool,
) -> Bool {
  after.corrections.all_changes(before.corrections, (key, old_row, new_row) => {
    if new_row is some(correction) { return comes_with_its_flag(before, after, key, correction) }
    correction = old_row else return true

    // A senior who sends or passes a reply isn't dropping anything.
    is_dropped = is_another_senior(before, key, user_id, is_senior)
      and after.replies.all_changes(before.replies, (_, _, _) => false)
    is_dropped or has_just_been_made(before, after, key.0, correction)
  })
}

spec fn corrections_end_when_made(before: State, after: State) -> Bool {
  every key: ReplyKey {
    every flagged_key: ReplyKey {
      if key.0 == flagged_key.0
          and has_just_gone_out(before, after, key)
          and after.corrections.row(flagged_key) is some(correction) {
        not makes(after, key, correction)
      }
    }
  }
}

fn comes_with_its_flag(before: State, after: State, key: ReplyKey, correction: Correction) -> Bool {
  reply = reply_at(after, key) else return false
  reply_at(before, key)?.outcome == :sent
    and reply.outcome is :flagged(_)
    and correction.agent_id == reply.agent_id
    and correction.first_number == before.replies.count_under(key.0)
}

pub fn has_just_been_made(before: State, after: State, id: Str, correction: Correction) -> Bool {
  question = question_at(before, id) else return false
  number = message_at(after, (id, question.message_count))?.reply_number else return false
  has_just_gone_out(before, after, (id, number)) and makes(after, (id, number), correction)
}

// The flagged reply's author or a senior submitted this one, after the flag.
fn makes(db: State, key: ReplyKey, correction: Correction) -> Bool {
  reply = reply_at(db, key) else return false
  key.1 >= correction.first_number and (reply.agent_id == correction.agent_id or reply.is_by_senior)
}
