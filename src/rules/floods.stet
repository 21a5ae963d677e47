// The rules about how much a customer writes. `State.rules` holds every change to them. They judge
// only new messages, since an earlier release may have saved more.
import ../state { State }
import ./inside { message_at }

// A first message is let off, since a proof can't tell that a new question has no others.
pub fn stop_at_a_full_question(before: State, after: State) -> Bool {
  after.messages.all_changes(before.messages, ((id, position), _, _) => {
    message = message_at(after, (id, position)) else return true
    message.reply_number is not none
      or position == 0
      or after.messages.count_by(it => it.question, id) <= 200
  })
}

// A message that was dated earlier than it was saved would stop counting too soon.
pub fn stop_at_the_daily_allowance(before: State, after: State, now: Moment) -> Bool {
  after.messages.all_changes(before.messages, (key, _, new_row) => {
    (some(row), some(message)) = (new_row, message_at(after, key)) else return true
    if message.reply_number is not none { return true }
    written = after.messages.all_by(it => it.written).under(row.owner)
    message.sent_at == now and written.after((row.owner, now - 24h)).count() <= 50
  })
}
