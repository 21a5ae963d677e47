// What Answered has to mean to a customer. This is true of a new desk, and `State.rules` proves
// that every change keeps it true. Nothing here runs.
import ../state { ReplyKey, State }
import ./inside { message_at, question_at, reply_at }

// The customer wrote this message, and no reply that was worded after it has gone out.
pub spec fn awaits_a_reply(db: State, key: (Text, Int)) -> Bool {
  message_at(db, key) is some(message) and message.reply_number is none and every number: Int {
    if reply_at(db, (key.0, number)) is some(reply) and reply.is_out() {
      reply.messages_read <= key.1
    }
  }
}

// If this message awaits a reply, its question counts it, and isn't marked as answered.
pub spec fn is_not_overlooked(db: State, key: (Text, Int)) -> Bool {
  if not awaits_a_reply(db, key) { return true }
  question = question_at(db, key.0) else return false
  key.1 < question.message_count and question.status is not :answered
}

// A mutation that sends or checks a reply claims this too, which keeps `State.rules`' proof short.
pub spec fn nothing_is_newly_overlooked(before: State, after: State) -> Bool {
  every key: (Text, Int) {
    if is_not_overlooked(before, key) { is_not_overlooked(after, key) }
  }
}

pub proof fn a_new_desk_overlooks_nothing(key: (Text, Int)) {
  claim is_not_overlooked(State {}, key)
}

// ## A hint for the prover

// It can't find this argument by itself, so submitting, passing and checking each end by citing it.
pub proof fn saving_a_reply_overlooks_nothing(before: State, after: State, key: ReplyKey) {
  require after.replies.differs_only_at(before.replies, key)
  require takes_nothing_back(before, after, key)
  require adds_no_customers_message(before, after)
  require answers_only_what_it_read(before, after, key)
  claim nothing_is_newly_overlooked(before, after)

  // Whatever awaits a reply now did so before.
  prove every message_key: (Text, Int) {
    if awaits_a_reply(after, message_key) { awaits_a_reply(before, message_key) }
  }
}

// If the reply was out, it still is, and answers the same messages.
spec fn takes_nothing_back(before: State, after: State, key: ReplyKey) -> Bool {
  if reply_at(before, key) is some(earlier) and earlier.is_out() {
    reply_at(after, key) is some(saved)
      and saved.is_out()
      and saved.messages_read == earlier.messages_read
  }
}

spec fn adds_no_customers_message(before: State, after: State) -> Bool {
  every key: (Text, Int) {
    if message_at(after, key) is some(message) and message.reply_number is none {
      message_at(before, key) == message
    }
  }
}

// Only the reply's own question becomes answered, and only if the reply is out and has read it all.
spec fn answers_only_what_it_read(before: State, after: State, key: ReplyKey) -> Bool {
  earlier = question_at(before, key.0) else return false
  saved = question_at(after, key.0) else return false
  reply = reply_at(after, key) else return false
  after.questions.differs_only_at(before.questions, key.0)
    and saved.message_count >= earlier.message_count
    and (saved.status == earlier.status
      or (reply.is_out() and reply.messages_read == earlier.message_count))
}
