// The rules about how much a customer writes. They judge only new messages, since an earlier
// release may have saved more.
import server/saved_state { Tx }
import ../state { State }
import ./inside { message_at }

pub fn enforce(before: State, after: State, edit tx: Tx) {
  kept_length = tx.keeps_rule(
    "a question takes at most 200 of its customer's messages",
    stop_at_a_full_question(before, after),
  )
  proved require kept_length

  // This isn't proved, since the prover can't count a range of an index.
  tx.guard_rule(
    "a customer writes at most 50 messages in 24 hours",
    stop_at_the_daily_allowance(before, after, tx.now),
  )
}

// A first message is let off, since a proof can't tell that a new question has no others.
fn stop_at_a_full_question(before: State, after: State) -> Bool {
  after.messages.all_changes(before.messages, ((id, position), _, _) => {
    message = message_at(after, (id, position)) else return true
    message.reply_number is not none
      or position == 0
      or after.messages.count_by(it => it.question, id) <= 200
  })
}

// A message that was dated earlier than it was saved would stop counting too soon.
fn stop_at_the_daily_allowance(before: State, after: State, now: Moment) -> Bool {
  after.messages.all_changes(before.messages, (key, _, new_row) => {
    (some(row), some(message)) = (new_row, message_at(after, key)) else return true
    if message.reply_number is not none { return true }
    written = after.messages.all_by(it => it.written).under(row.owner)
    message.sent_at == now and written.after((row.owner, now - 24h)).count() <= 50
  })
}
