// What the server saves, and the rules that it follows. Rows are held in memory, and each change is
// synced to a log on disk before the reply is sent.
import server/members
import server/private_rows { Private }
import server/saved_state
import server/store
import ../share/blanks { is_same_wording }
import ../share/text_limits {
  Comment, MessageText, SavedSubject, SavedUserName, SavedWording, Signature, TopicHint, TopicName,
}
import ../share/trust { Route, Standing }
import ./roles { Role }
import ./rules/answers
import ./rules/conversations
import ./rules/corrections
import ./rules/drafts
import ./rules/earned_trust
import ./rules/flags
import ./rules/floods
import ./rules/permissions
import ./rules/statuses
import ./rules/texts

// A retired topic takes no new questions. It's kept, since questions and records refer to it.
pub data Topic { name: TopicName, hint: TopicHint, is_retired: Bool = false }

pub type Status = waiting | answered | closed

// Its customer may know all of this, so nothing about a draft belongs here.
pub data Question {
  customer_id: Text,
  topic_id: Text,
  subject: SavedSubject,
  status: Status = :waiting,
  since: Moment,  // when it got that status
  message_count: Int = 0,
}

pub fn Question.with_status(self, status: Status, now: Moment) -> Question {
  Question { ..self, status, since: if status == @status { @since } else { now } }
}

pub data QuestionIndexes { customer: store.Index<Text>, status: store.Index<Text> }

pub QuestionIndexes is store.Indexes<Text, Private<Question>> {
  fn add_keys(edit self, _id: Text, row: Private<Question>) {
    @customer.add(row.owner)
    @status.add(row.read_for_index(@status).status.name)
  }
}

// Something that the customer wrote, or else the reply with this number, once it has been sent.
pub data Message { author_id: Text, text: MessageText, sent_at: Moment, reply_number: Int? = none }

// These leave out replies, which count towards neither of a customer's limits.
pub data MessageIndexes {
  written: store.Index<(Text, Moment)>,  // by customer, and when
  question: store.Index<Text>,
}

pub MessageIndexes is store.Indexes<(Text, Int), Private<Message>> {
  fn add_keys(edit self, key: (Text, Int), row: Private<Message>) {
    message = row.read_for_index(@written)
    if message.reply_number is not none { return }
    @written.add((row.owner, message.sent_at))
    @question.add(key.0)
  }
}

pub type Messages = store.Table<(Text, Int), Private<Message>, store.InMemory, MessageIndexes>

pub data Review { reviewer_id: Text, comment: Comment, at: Moment }

// A comment that looks blank is no comment.
pub fn Review.new(reviewer_id: Str, comment: Comment, at: Moment) -> Review {
  Review { reviewer_id, comment: if blanks.looks_blank(comment) { "" } else { comment }, at }
}

// A reply is `sent` if it went straight out, until a senior checks it. It's then fine or flagged.
pub type Outcome = sent | held | passed(Review) | returned(Review) | fine(Review) | flagged(Review)

// A question's id, and the reply's number there. The first is 0.
pub type ReplyKey = (Text, Int)

// Anything that an agent has submitted. It's called a draft while it's held, or if it's returned.
pub data Reply {
  agent_id: Text,
  topic_id: Text,      // the question's topic at the time, which is where this counts
  text: SavedWording,  // what was typed
  messages_read: Int,  // how much of the conversation it answers
  submitted_at: Moment,
  route: Route,
  outcome: Outcome,
  restarts: Int? = none,  // from its author's record at the time, or none if that had no such count
  // at the time. Only corrections go by this, so older replies omit it.
  is_by_senior: Bool = false,
  signature: Signature? = none,  // its author's, when it was last worded
  rewordings: Int = 0,           // how often its text or signature has changed
}

// What a reviewer reads, and the customer gets.
pub fn Reply.signed_text(self) -> MessageText {
  // The rules and the code both call this, so only this claim would notice a mistake in it.
  claim if @signature is some(ending) {
    result == blanks.trim_end(@text) + "\n\n" + ending
  } else {
    result == @text
  }

  signature = @signature else return @text
  MessageText.of("{blanks.trim_end(@text)}\n\n{signature}")
    else panic("a message has room for both")
}

// Changing a signature doesn't make a new wording, and nor does moving words into or out of it.
pub fn Reply.repeats(self, earlier: Reply) -> Bool {
  // The rules and the code both call this, so only this claim would notice a mistake in it.
  claim if @text == earlier.text or @signed_text() == earlier.signed_text() { result }

  earlier.has_wording(@text) or (@signature is not none and earlier.has_wording(@signed_text()))
}

fn Reply.has_wording(self, text: Str) -> Bool {
  is_same_wording(@text, text) or (@signature is not none and is_same_wording(@signed_text(), text))
}

pub fn Reply.is_out(self) -> Bool {
  // The rules and the code both call this, so only this claim would notice a mistake in it.
  claim result == (@outcome is not :held and @outcome is not :returned(_))

  @outcome is :sent | :passed(_) | :fine(_) | :flagged(_)
}

pub fn Reply.review(self) -> Review? {
  match @outcome {
    :passed(review) | :returned(review) | :fine(review) | :flagged(review) => review
    :sent | :held => none
  }
}

pub type CheckStatus = unchecked | fine | flagged

// This is none for a draft, even if it was passed.
pub fn Reply.check_status(self) -> CheckStatus? {
  match @outcome {
    :sent => :unchecked
    :fine(_) => :fine
    :flagged(_) => :flagged
    :held | :passed(_) | :returned(_) => none
  }
}

pub data ReplyIndexes {
  held_since: store.Index<Moment>,
  commented: store.Index<(Text, Moment)>,          // by agent, and the time of the review
  returned_at: store.Index<(Text, Text, Moment)>,  // by agent, topic and the time of the review

  // By check status and time. The agent and topic follow, so that a filter needn't open any row.
  sent_at: store.Index<(Text, Moment, Text, Text)>,

  // These are by agent and topic.
  sent: store.Index<(Text, Text)>,  // whether or not it has been checked
  held: store.Index<(Text, Text)>,
  passed: store.Index<(Text, Text)>,
  returned: store.Index<(Text, Text)>,
  flagged: store.Index<(Text, Text)>,
}

pub ReplyIndexes is store.Indexes<ReplyKey, Private<Reply>> {
  fn add_keys(edit self, _key: ReplyKey, row: Private<Reply>) {
    reply = row.read_for_index(@held_since)
    if reply.outcome is :held { @held_since.add(reply.submitted_at) }
    if reply.review() is some(review) and not review.comment.is_blank() {
      @commented.add((reply.agent_id, review.at))
    }

    if reply.outcome is :returned(review) {
      @returned_at.add((reply.agent_id, reply.topic_id, review.at))
    }

    if reply.check_status() is some(status) {
      @sent_at.add((status.name, reply.submitted_at, reply.agent_id, reply.topic_id))
    }

    tile = (reply.agent_id, reply.topic_id)
    match reply.outcome {
      :sent | :fine(_) | :flagged(_) => @sent.add(tile)
      :held => @held.add(tile)
      :passed(_) => @passed.add(tile)
      :returned(_) => @returned.add(tile)
    }

    if reply.outcome is :flagged(_) { @flagged.add(tile) }
  }
}

// `last_counted` lets the rules tie each change in a record to exactly one reply.
// `restarts` counts the times that it has been put back to no passes, which tells one spell of
// trust from the next even if the clock is set back.
pub data Record { standing: Standing, last_counted: ReplyKey, restarts: Int = 0 }

// A correction that's owed for a flagged reply. The question's replies from `first_number` on were
// submitted after the flag.
pub data Correction { agent_id: Text, first_number: Int }

pub type Corrections = store.Table<ReplyKey, Correction>

pub type State {
  // By user id. Show these to others, and not email addresses.
  pub names: store.Table<Text, SavedUserName> = store.Table(),
  pub topics: store.Table<Text, Topic> = store.Table(),  // by id

  // These belong to the customer. A message's key is its question and its position there.
  pub questions: store.Table<Text, Private<Question>, store.InMemory, QuestionIndexes> =
    store.Table(),
  pub messages: Messages = store.Table(),

  // These belong to their authors. A customer only ever gets a copy of the text, as a message.
  pub replies: store.Table<ReplyKey, Private<Reply>, store.InMemory, ReplyIndexes> = store.Table(),
  pub records: store.Table<(Text, Text), Record> = store.Table(),  // by agent and topic

  // By the flagged reply. Each is removed once it's been made or dropped.
  pub corrections: Corrections = store.Table(),

  // The id of the agent who is working on each question.
  pub assignees: store.Table<Text, Text> = store.Table(),

  pub signatures: store.Table<Text, Signature> = store.Table(),  // by agent
}

pub State is store.Tables

pub fn State.standing(self, agent_id: Str, topic_id: Str) -> Standing {
  // The rules and the code both call this, so only this claim would notice a mistake in it.
  claim if @records.row((agent_id, topic_id)) is some(record) {
    result == record.standing
  } else {
    result is :learning(0)
  }

  @records.get((agent_id, topic_id))?.standing else trust.beginner
}

pub fn State.restarts(self, agent_id: Str, topic_id: Str) -> Int {
  // The rules and the code both call this, so only this claim would notice a mistake in it.
  claim result == (@records.row((agent_id, topic_id))?.restarts else 0)

  @records.get((agent_id, topic_id))?.restarts else 0
}

// Whether the author of a reply that went straight out has been trusted in its topic ever since.
pub fn State.is_trusted_since(self, reply: Reply) -> Bool {
  (agent_id, topic_id) = (reply.agent_id, reply.topic_id)
  if @standing(agent_id, topic_id) is not :trusted(_) { return false }
  if reply.restarts is some(restarts) { return restarts == @restarts(agent_id, topic_id) }

  // This is from before restarts were counted, and only their dates tell of those from back then.
  returns = @replies.all_by(it => it.returned_at).under((agent_id, topic_id))
  @restarts(agent_id, topic_id) == 0
    and returns.from((agent_id, topic_id, reply.submitted_at)).count() == 0
}

// No reply has this key if the question has none.
pub fn State.latest_reply_key(self, question_id: Str) -> ReplyKey {
  (question_id, @replies.count_under(question_id) - 1)
}

pub const database = saved_state.Database<State>.new()

// Users sign in with an email address that they've shown is theirs. Their session is in a cookie.
pub const store_options: saved_state.Options = saved_state.Options {
  members: members.Options {
    token_transport: :cookie,
    names: :confirmed_emails,
    // This lets one admin remove another who has left.
    top_role: Role.admin.rank(),
  },
}

pub State is saved_state.Stored {
  keeps_members = true
  keeps_jobs = true
  staff_role = Role.admin.rank()  // The lowest rank for an export that takes `Staff`.

  // This runs after every change, whichever mutation, job or sign-up made it. If a rule is broken,
  // nothing is saved. Each file in rules/ begins with a list of its own rules, in `enforce`.
  fn rules(before: State, after: State, edit tx: saved_state.Tx) {
    // A new table won't compile until it's listed here, so that it gets its rules too.
    State {
      names: _,
      topics: _,
      questions: _,
      messages: _,
      replies: _,
      records: _,
      corrections: _,
      assignees: _,
      signatures: _,
    } = after

    permissions.enforce(before, after, edit tx)    // names, topics, assignees and signatures
    conversations.enforce(before, after, edit tx)  // questions and their messages
    drafts.enforce(before, after, edit tx)         // submitting, rewording and reviewing
    earned_trust.enforce(before, after, edit tx)   // what's held, and what changes a record
    corrections.enforce(before, after, edit tx)    // when one is owed, made and dropped
    flags.enforce(before, after, edit tx)          // checking a reply that went straight out
    statuses.enforce(before, after, edit tx)       // waiting, answered and closed
    floods.enforce(before, after, edit tx)         // how much a customer writes
    texts.enforce(before, after, edit tx)          // text that looks blank

    // A rule in this form is proved, and never runs. package.stet lets no route skip it.
    if not tx.skips_proof {
      proved require answers.nothing_is_newly_overlooked(before, after)
    }
  }
}
