// What Answered has to mean to a customer. This is true of a new desk, and `State.rules` proves
// that every change keeps it true. Nothing here runs.
import ../state { State }
import ./inside { message_at, question_at, reply_at }

// The customer wrote this message, and no reply that was worded after it has gone out.
pub spec fn awaits_a_reply(db: State, key: (Text, Int)) -> Bool {
  message_at(db, key) is some(message) and message.reply_number is none and every number: Int {
    if reply_at(db, (key.0, number)) is some(reply) and reply.is_out() {
      reply.messages_read <= key.1
    }
  }
}

// If this message awaits a reply, its question counts it, and isn't marked as answered.
pub spec fn is_not_overlooked(db: State, key: (Text, Int)) -> Bool {
  if not awaits_a_reply(db, key) { return true }
  question = question_at(db, key.0) else return false
  key.1 < question.message_count and question.status is not :answered
}

// A mutation that sends a reply claims this itself, which keeps the proof of `State.rules` short.
pub spec fn nothing_is_newly_overlooked(before: State, after: State) -> Bool {
  every key: (Text, Int) {
    if is_not_overlooked(before, key) { is_not_overlooked(after, key) }
  }
}

pub proof fn a_new_desk_overlooks_nothing(key: (Text, Int)) {
  claim is_not_overlooked(State {}, key)
}
