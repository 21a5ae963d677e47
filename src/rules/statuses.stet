// The rules about a question's status, which the inbox's folders start from.
import server/saved_state { Tx }
import ../state { State, Status }
import ./caller
import ./inside { message_at, question_at, reply_at }

pub fn enforce(before: State, after: State, edit tx: Tx) {
  kept_statuses = tx.keeps_rule(
    "a customer's message waits until a reply that was written after it goes out",
    follow_each_message(before, after),
  )
  proved require kept_statuses

  kept_closers = tx.keeps_rule(
    "only a message changes a status, unless the customer or a senior closes the question",
    otherwise_only_close(before, after, tx.user_id, caller.is_senior(tx)),
  )
  proved require kept_closers

  kept_dates = tx.keeps_rule(
    "a question is dated from when its status last changed",
    are_dated(before, after, tx.now),
  )
  proved require kept_dates

  kept_readings = tx.keeps_rule(
    "a reply answers the messages that were there when it was worded",
    replies_record_what_was_read(before, after),
  )
  proved require kept_readings
}

// What each new message does to its question.
fn follow_each_message(before: State, after: State) -> Bool {
  after.messages.all_changes(before.messages, ((id, position), _, _) => {
    message = message_at(after, (id, position)) else return true
    (old_status, status) = (status_at(before, id), status_at(after, id))
    number = message.reply_number else return status == :waiting
    has_read_all = reply_at(after, (id, number))?.messages_read == position
    if old_status == :waiting and has_read_all { status == :answered } else { status == old_status }
  })
}

// Without a new message, all that can happen to a status is that the question is closed.
fn otherwise_only_close(before: State, after: State, user_id: Str, is_senior: Bool) -> Bool {
  after.questions.all_changes(before.questions, (id, old_row, _) => {
    status = status_at(after, id)
    previous = question_at(before, id) else return status == :waiting
    next_key = (id, previous.message_count)
    status == previous.status
      or (after.messages.has(next_key) and not before.messages.has(next_key))
      or (status == :closed and (old_row?.owner == user_id or is_senior))
  })
}

fn are_dated(before: State, after: State, now: Moment) -> Bool {
  after.questions.all_changes(before.questions, (id, _, _) => {
    question = question_at(after, id) else return true
    previous = question_at(before, id) else return question.since == now
    question.since == if question.status == previous.status { previous.since } else { now }
  })
}

// If a reply could count a message that came after it was worded, it would seem to answer that too.
fn replies_record_what_was_read(before: State, after: State) -> Bool {
  after.replies.all_changes(before.replies, (key, _, _) => {
    reply = reply_at(after, key) else return true
    previous = reply_at(before, key)
    (previous?.text == reply.text and previous?.messages_read == reply.messages_read)
      or question_at(before, key.0)?.message_count == reply.messages_read
  })
}

fn status_at(db: State, id: Str) -> Status? { question_at(db, id)?.status }
