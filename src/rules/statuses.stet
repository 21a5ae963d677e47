// The rules about a question's status, which the inbox's folders start from. `State.rules` holds
// every change to them.
import ../state { State, Status }
import ./inside { message_at, question_at, reply_at }

// What each new message does to its question.
pub fn follow_each_message(before: State, after: State) -> Bool {
  after.messages.all_changes(before.messages, ((id, position), _, _) => {
    message = message_at(after, (id, position)) else return true
    (old_status, status) = (status_at(before, id), status_at(after, id))
    number = message.reply_number else return status == :waiting
    has_read_all = reply_at(after, (id, number))?.messages_read == position
    if old_status == :waiting and has_read_all { status == :answered } else { status == old_status }
  })
}

// Without a new message, all that can happen to a status is that the question is closed.
pub fn otherwise_only_close(before: State, after: State, user_id: Str, is_senior: Bool) -> Bool {
  after.questions.all_changes(before.questions, (id, old_row, _) => {
    status = status_at(after, id)
    previous = question_at(before, id) else return status == :waiting
    next_key = (id, previous.message_count)
    status == previous.status
      or (after.messages.has(next_key) and not before.messages.has(next_key))
      or (status == :closed and (old_row?.owner == user_id or is_senior))
  })
}

pub fn are_dated(before: State, after: State, now: Moment) -> Bool {
  after.questions.all_changes(before.questions, (id, _, _) => {
    question = question_at(after, id) else return true
    previous = question_at(before, id) else return question.since == now
    question.since == if question.status == previous.status { previous.since } else { now }
  })
}

// If a reply could count a message that came after it was worded, it would seem to answer that too.
pub fn replies_record_what_was_read(before: State, after: State) -> Bool {
  after.replies.all_changes(before.replies, (key, _, _) => {
    reply = reply_at(after, key) else return true
    previous = reply_at(before, key)
    (previous?.text == reply.text and previous?.messages_read == reply.messages_read)
      or question_at(before, key.0)?.message_count == reply.messages_read
  })
}

fn status_at(db: State, id: Str) -> Status? { question_at(db, id)?.status }
