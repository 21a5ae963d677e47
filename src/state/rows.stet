// The rows that the server saves.
part of state

// A retired topic takes no new questions. It's kept, since questions and records refer to it.
pub data Topic { name: TopicName, hint: TopicHint, is_retired: Bool = false }

// ## Conversations

pub type Status = waiting | answered | closed

// Its customer may know all of this, so nothing about a draft belongs here.
pub data Question {
  customer_id: Text,
  topic_id: Text,
  subject: SavedSubject,
  status: Status = :waiting,
  since: Moment,  // when it got that status
  message_count: Int = 0,
}

pub fn Question.with_status(self, status: Status, now: Moment) -> Question {
  Question { ..self, status, since: if status == @status { @since } else { now } }
}

// Something that the customer wrote, or else the reply with this number, once it has been sent.
pub data Message { author_id: Text, text: MessageText, sent_at: Moment, reply_number: Int? = none }

// ## Replies

// Who reviewed a draft or checked a reply, and what they said.
pub data Review { reviewer_id: Text, comment: Comment, at: Moment }

// A comment that looks blank is no comment.
pub fn Review.new(reviewer_id: Str, comment: Comment, at: Moment) -> Review {
  Review { reviewer_id, comment: if blanks.looks_blank(comment) { "" } else { comment }, at }
}

// A reply is `sent` if it went straight out, until a senior checks it. It's then fine or flagged.
pub type Outcome = sent | held | passed(Review) | returned(Review) | fine(Review) | flagged(Review)

// A question's id, and the reply's number there. The first is 0.
pub type ReplyKey = (Text, Int)

// Anything that an agent has submitted. It's called a draft while it's held, or if it's returned.
pub data Reply {
  agent_id: Text,
  topic_id: Text,      // the question's topic at the time, which is where this counts
  text: SavedWording,  // what was typed
  messages_read: Int,  // how much of the conversation it answers
  submitted_at: Moment,
  route: Route,
  outcome: Outcome,
  restarts: Int? = none,  // from its author's record at the time, or none if that had no such count

  // Whether its author was a senior when they submitted it. Only corrections go by this, so a reply
  // from before there were any can leave it false.
  is_by_senior: Bool = false,

  signature: Signature? = none,  // its author's, when it was last worded
  rewordings: Int = 0,           // how often its text or signature has changed
}

// What a reviewer reads, and the customer gets.
pub fn Reply.signed_text(self) -> MessageText {
  // The rules and the code both call this, so only this claim would notice a mistake in it.
  claim if @signature is some(ending) {
    result == blanks.trim_end(@text) + "\n\n" + ending
  } else {
    result == @text
  }

  signature = @signature else return @text
  MessageText.of("{blanks.trim_end(@text)}\n\n{signature}")
    else panic("a message has room for both")
}

// Changing a signature doesn't make a new wording, and nor does moving words into or out of it.
pub fn Reply.repeats(self, earlier: Reply) -> Bool {
  // The rules and the code both call this, so only this claim would notice a mistake in it.
  claim if @text == earlier.text or @signed_text() == earlier.signed_text() { result }

  earlier.has_wording(@text) or (@signature is not none and earlier.has_wording(@signed_text()))
}

fn Reply.has_wording(self, text: Str) -> Bool {
  is_same_wording(@text, text) or (@signature is not none and is_same_wording(@signed_text(), text))
}

pub fn Reply.is_out(self) -> Bool {
  // The rules and the code both call this, so only this claim would notice a mistake in it.
  claim result == (@outcome is not :held and @outcome is not :returned(_))

  @outcome is :sent | :passed(_) | :fine(_) | :flagged(_)
}

pub fn Reply.review(self) -> Review? {
  match @outcome {
    :passed(review) | :returned(review) | :fine(review) | :flagged(review) => review
    :sent | :held => none
  }
}

pub type CheckStatus = unchecked | fine | flagged

// This is none for a draft, even if it was passed.
pub fn Reply.check_status(self) -> CheckStatus? {
  match @outcome {
    :sent => :unchecked
    :fine(_) => :fine
    :flagged(_) => :flagged
    :held | :passed(_) | :returned(_) => none
  }
}

// ## Trust and corrections

// `last_counted` lets the rules tie each change in a record to exactly one reply.
// `restarts` counts the times that it has been put back to no passes, which tells one spell of
// trust from the next even if the clock is set back.
pub data Record { standing: Standing, last_counted: ReplyKey, restarts: Int = 0 }

// A correction that's owed for a flagged reply. The question's replies from `first_number` on were
// submitted after the flag.
pub data Correction { agent_id: Text, first_number: Int }
