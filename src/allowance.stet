// How much one person may write as a customer, so that they can't fill the server. These are given
// only the messages, so a refusal can't depend on a draft.
import calls
import ./rules/inside
import ./state { Messages }

const messages_per_day = 50
const messages_per_question = 200

pub fn check_daily(messages: Messages, customer_id: Str, now: Moment) {
  wait = time_to_wait(messages, customer_id, now) else return
  fail calls.invalid(
    "You've reached the limit of {messages_per_day} messages in 24 hours. "
      + "Try again in {in_words(wait)}."
  )
}

// Returns none if they may write now. An earlier release may have saved more than the allowance, so
// this goes by their fiftieth latest message, and not by the oldest that still counts.
pub fn time_to_wait(messages: Messages, customer_id: Str, now: Moment) -> Duration? {
  latest = messages.all_by(it => it.written).under(customer_id).reversed().limit(messages_per_day)
  times = latest.map(row => row.walk_key().1)
  wait = (try times.get(messages_per_day - 1)) + 24h - now
  if wait > 0s { wait } else { none }
}

// This rounds up, so that whoever waits that long isn't refused again.
fn in_words(wait: Duration) -> Text {
  total = wait.round_up(1m) / 1m
  hours = (total / 60).with_noun("hour", "hours")
  minutes = (total % 60).with_noun("minute", "minutes")
  if total < 60 { minutes } else if total % 60 == 0 { hours } else { "{hours} and {minutes}" }
}

pub fn check_room(messages: Messages, question_id: Str) {
  claim succeeds == (written_on(messages, question_id).size < 200)

  count = messages.count_by(it => it.question, question_id)

  // The index has just the customer's messages, so it has as many.
  spec indexed = messages.rows_with(it => it.question, question_id).keys()
  spec written = written_on(messages, question_id)
  prove every key: (Text, Int) { indexed.has(key) == written.has(key) }
  proof pigeonhole(indexed, key => key, written)
  proof pigeonhole(written, key => key, indexed)

  if count >= messages_per_question {
    fail calls.invalid(
      "This question has reached its limit of {messages_per_question} messages from you. "
        + "Ask a new question to go on."
    )
  }
}

// The keys of the messages that its customer has written on a question.
pub spec fn written_on(messages: Messages, question_id: Str) -> [(Text, Int)] {
  opaque
  messages.contents()
    .filter((key, row) => {
      key.0 == question_id and inside.open(row) is some(message) and message.reply_number is none
    })
    .keys()
}
