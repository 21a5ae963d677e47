// What the server saves, and the rules that it follows. Rows are held in memory, and each change is
// synced to a log on disk before the reply is sent.
import server/members
import server/private_rows { Private }
import server/saved_state
import server/store
import ../share/blanks { is_same_wording }
import ../share/text_limits {
  Comment, MessageText, SavedSubject, SavedUserName, SavedWording, Signature, TopicHint, TopicName,
}
import ../share/trust { Route, Standing }
import ./roles { Role }
import ./rules/answers
import ./rules/conversations
import ./rules/drafts
import ./rules/flags
import ./rules/floods
import ./rules/statuses
import ./rules/texts

// A retired topic takes no new questions. It's kept, since questions and records refer to it.
pub data Topic { name: TopicName, hint: TopicHint, is_retired: Bool = false }

pub type Status = waiting | answered | closed

// Its customer may know all of this, so nothing about a draft belongs here.
pub data Question {
  customer_id: Text,
  topic_id: Text,
  subject: SavedSubject,
  status: Status = :waiting,
  since: Moment,  // when it got that status
  message_count: Int = 0,
}

pub fn Question.with_status(self, status: Status, now: Moment) -> Question {
  Question { ..self, status, since: if status == @status { @since } else { now } }
}

pub data QuestionIndexes { customer: store.Index<Text>, status: store.Index<Text> }

pub QuestionIndexes is store.Indexes<Text, Private<Question>> {
  fn add_keys(edit self, _id: Text, row: Private<Question>) {
    @customer.add(row.owner)
    @status.add(row.read_for_index(@status).status.name)
  }
}

// Something that the customer wrote, or else the reply with this number, once it has been sent.
pub data Message { author_id: Text, text: MessageText, sent_at: Moment, reply_number: Int? = none }

// These leave out replies, which count towards neither of a customer's limits.
pub data MessageIndexes {
  written: store.Index<(Text, Moment)>,  // by customer, and when
  question: store.Index<Text>,
}

pub MessageIndexes is store.Indexes<(Text, Int), Private<Message>> {
  fn add_keys(edit self, key: (Text, Int), row: Private<Message>) {
    message = row.read_for_index(@written)
    if message.reply_number is not none { return }
    @written.add((row.owner, message.sent_at))
    @question.add(key.0)
  }
}

pub type Messages = store.Table<(Text, Int), Private<Message>, store.InMemory, MessageIndexes>

pub data Review { reviewer_id: Text, comment: Comment, at: Moment }

// A comment that looks blank is no comment.
pub fn Review.new(reviewer_id: Str, comment: Comment, at: Moment) -> Review {
  Review { reviewer_id, comment: if blanks.looks_blank(comment) { "" } else { comment }, at }
}

// A reply is `sent` if it went straight out, until a senior checks it. It's then fine or flagged.
pub type Outcome = sent | held | passed(Review) | returned(Review) | fine(Review) | flagged(Review)

// A question's id, and the reply's number there. The first is 0.
pub type ReplyKey = (Text, Int)

// Anything that an agent has submitted. It's called a draft while it's held, or if it's returned.
pub data Reply {
  agent_id: Text,
  topic_id: Text,      // the question's topic at the time, which is where this counts
  text: SavedWording,  // what was typed
  messages_read: Int,  // how much of the conversation it answers
  submitted_at: Moment,
  route: Route,
  outcome: Outcome,
  restarts: Int? = none,  // from its author's record at the time, or none if that had no such count
  // at the time. Only corrections go by this, so older replies omit it.
  is_by_senior: Bool = false,
  signature: Signature? = none,  // its author's, when it was last worded
  rewordings: Int = 0,           // how often its text or signature has changed
}

// What a reviewer reads, and the customer gets.
pub fn Reply.signed_text(self) -> MessageText {
  // The rules and the code both call this, so only this claim would notice a mistake in it.
  claim if @signature is some(ending) {
    result == blanks.trim_end(@text) + "\n\n" + ending
  } else {
    result == @text
  }

  signature = @signature else return @text
  MessageText.of("{blanks.trim_end(@text)}\n\n{signature}")
    else panic("a message has room for both")
}

// Changing a signature doesn't make a new wording, and nor does moving words into or out of it.
pub fn Reply.repeats(self, earlier: Reply) -> Bool {
  // The rules and the code both call this, so only this claim would notice a mistake in it.
  claim if @text == earlier.text or @signed_text() == earlier.signed_text() { result }

  earlier.has_wording(@text) or (@signature is not none and earlier.has_wording(@signed_text()))
}

fn Reply.has_wording(self, text: Str) -> Bool {
  is_same_wording(@text, text) or (@signature is not none and is_same_wording(@signed_text(), text))
}

pub fn Reply.is_out(self) -> Bool {
  // The rules and the code both call this, so only this claim would notice a mistake in it.
  claim result == (@outcome is not :held and @outcome is not :returned(_))

  @outcome is :sent | :passed(_) | :fine(_) | :flagged(_)
}

pub fn Reply.review(self) -> Review? {
  match @outcome {
    :passed(review) | :returned(review) | :fine(review) | :flagged(review) => review
    :sent | :held => none
  }
}

pub type CheckStatus = unchecked | fine | flagged

// This is none for a draft, even if it was passed.
pub fn Reply.check_status(self) -> CheckStatus? {
  match @outcome {
    :sent => :unchecked
    :fine(_) => :fine
    :flagged(_) => :flagged
    :held | :passed(_) | :returned(_) => none
  }
}

pub data ReplyIndexes {
  held_since: store.Index<Moment>,
  commented: store.Index<(Text, Moment)>,          // by agent, and the time of the review
  returned_at: store.Index<(Text, Text, Moment)>,  // by agent, topic and the time of the review

  // By check status and time. The agent and topic follow, so that a filter needn't open any row.
  sent_at: store.Index<(Text, Moment, Text, Text)>,

  // These are by agent and topic.
  sent: store.Index<(Text, Text)>,  // whether or not it has been checked
  held: store.Index<(Text, Text)>,
  passed: store.Index<(Text, Text)>,
  returned: store.Index<(Text, Text)>,
  flagged: store.Index<(Text, Text)>,
}

pub ReplyIndexes is store.Indexes<ReplyKey, Private<Reply>> {
  fn add_keys(edit self, _key: ReplyKey, row: Private<Reply>) {
    reply = row.read_for_index(@held_since)
    if reply.outcome is :held { @held_since.add(reply.submitted_at) }
    if reply.review() is some(review) and not review.comment.is_blank() {
      @commented.add((reply.agent_id, review.at))
    }

    if reply.outcome is :returned(review) {
      @returned_at.add((reply.agent_id, reply.topic_id, review.at))
    }

    if reply.check_status() is some(status) {
      @sent_at.add((status.name, reply.submitted_at, reply.agent_id, reply.topic_id))
    }

    tile = (reply.agent_id, reply.topic_id)
    match reply.outcome {
      :sent | :fine(_) | :flagged(_) => @sent.add(tile)
      :held => @held.add(tile)
      :passed(_) => @passed.add(tile)
      :returned(_) => @returned.add(tile)
    }

    if reply.outcome is :flagged(_) { @flagged.add(tile) }
  }
}

// `last_counted` lets the rules tie each change in a record to exactly one reply.
// `restarts` counts the times that it has been put back to no passes, which tells one spell of
// trust from the next even if the clock is set back.
pub data Record { standing: Standing, last_counted: ReplyKey, restarts: Int = 0 }

// A correction that's owed for a flagged reply. The question's replies from `first_number` on were
// submitted after the flag.
pub data Correction { agent_id: Text, first_number: Int }

pub type Corrections = store.Table<ReplyKey, Correction>

pub type State {
  // By user id. Show these to others, and not email addresses.
  pub names: store.Table<Text, SavedUserName> = store.Table(),
  pub topics: store.Table<Text, Topic> = store.Table(),  // by id

  // These belong to the customer. A message's key is its question and its position there.
  pub questions: store.Table<Text, Private<Question>, store.InMemory, QuestionIndexes> =
    store.Table(),
  pub messages: Messages = store.Table(),

  // These belong to their authors. A customer only ever gets a copy of the text, as a message.
  pub replies: store.Table<ReplyKey, Private<Reply>, store.InMemory, ReplyIndexes> = store.Table(),
  pub records: store.Table<(Text, Text), Record> = store.Table(),  // by agent and topic

  // By the flagged reply. Each is removed once it's been made or dropped.
  pub corrections: Corrections = store.Table(),

  // The id of the agent who is working on each question.
  pub assignees: store.Table<Text, Text> = store.Table(),

  pub signatures: store.Table<Text, Signature> = store.Table(),  // by agent
}

pub State is store.Tables

pub fn State.standing(self, agent_id: Str, topic_id: Str) -> Standing {
  // The rules and the code both call this, so only this claim would notice a mistake in it.
  claim if @records.row((agent_id, topic_id)) is some(record) {
    result == record.standing
  } else {
    result is :learning(0)
  }

  @records.get((agent_id, topic_id))?.standing else trust.beginner
}

pub fn State.restarts(self, agent_id: Str, topic_id: Str) -> Int {
  // The rules and the code both call this, so only this claim would notice a mistake in it.
  claim result == (@records.row((agent_id, topic_id))?.restarts else 0)

  @records.get((agent_id, topic_id))?.restarts else 0
}

// Whether the author of a reply that went straight out has been trusted in its topic ever since.
pub fn State.is_trusted_since(self, reply: Reply) -> Bool {
  (agent_id, topic_id) = (reply.agent_id, reply.topic_id)
  if @standing(agent_id, topic_id) is not :trusted(_) { return false }
  if reply.restarts is some(restarts) { return restarts == @restarts(agent_id, topic_id) }

  // This is from before restarts were counted, and only their dates tell of those from back then.
  returns = @replies.all_by(it => it.returned_at).under((agent_id, topic_id))
  @restarts(agent_id, topic_id) == 0
    and returns.from((agent_id, topic_id, reply.submitted_at)).count() == 0
}

// No reply has this key if the question has none.
pub fn State.latest_reply_key(self, question_id: Str) -> ReplyKey {
  (question_id, @replies.count_under(question_id) - 1)
}

pub const database = saved_state.Database<State>.new()

// Users sign in with an email address that they've shown is theirs. Their session is in a cookie.
pub const store_options: saved_state.Options = saved_state.Options {
  members: members.Options {
    token_transport: :cookie,
    names: :confirmed_emails,
    // This lets one admin remove another who has left.
    top_role: Role.admin.rank(),
  },
}

pub State is saved_state.Stored {
  keeps_members = true
  keeps_jobs = true
  staff_role = Role.admin.rank()  // The lowest rank for an export that takes `Staff`.

  // This runs after every change, whichever mutation, job or sign-up made it. If a rule is broken,
  // nothing is saved.
  fn rules(before: State, after: State, edit tx: saved_state.Tx) {
    State {
      names,
      topics,
      questions,
      messages: _,
      replies: _,
      records: _,
      corrections: _,
      assignees,
      signatures,
    } = after

    (is_agent, is_senior) = (tx.role >= Role.agent.rank(), tx.role >= Role.senior.rank())

    only_own_name = names.all_changes(before.names, (member_id, _, _) => member_id == tx.user_id)
    tx.guard_rule(
      "only an admin can set someone else's name",
      only_own_name or tx.role >= Role.admin.rank(),
    )

    topics_stay = topics.all_changes(before.topics, (_, _, topic) => topic is not none)
    kept_topics = tx.keeps_rule("a topic is never removed", topics_stay)
    proved require kept_topics

    // The server adds the first topics itself, before it takes any requests.
    may_edit_topics = is_senior
      or before.topics.size() == 0
      or topics.all_changes(before.topics, (_, _, _) => false)
    kept_topic_editors = tx.keeps_rule("only a senior changes the topics", may_edit_topics)
    proved require kept_topic_editors

    kept_customers = tx.keeps_rule(
      "a question stays with the customer who asked it",
      conversations.questions_stay_with_their_customer(before, after, tx.user_id),
    )
    proved require kept_customers

    kept_apart = tx.keeps_rule(
      "a customer changes only their own questions",
      is_agent or questions.all_old_rows(before.questions, row => row.owner == tx.user_id),
    )
    proved require kept_apart

    kept_movers = tx.keeps_rule(
      "only a senior moves a question to another topic",
      is_senior or conversations.questions_keep_their_topic(before, after),
    )
    proved require kept_movers

    only_volunteers = assignees.all_changes(before.assignees, (_, _, agent_id) => {
      is_agent and (agent_id is none or agent_id == tx.user_id)
    })

    kept_assignees = tx.keeps_rule("agents only assign questions to themselves", only_volunteers)
    proved require kept_assignees

    kept_signatures = tx.keeps_rule(
      "only its owner sets or removes a signature, and never a customer",
      signatures.all_changes(before.signatures, (id, _, _) => is_agent and id == tx.user_id),
    )
    proved require kept_signatures

    kept_messages = tx.keeps_rule(
      "a message is never changed or removed",
      conversations.messages_are_final(before, after),
    )
    proved require kept_messages

    kept_sources = tx.keeps_rule(
      "a message is the customer's own, or a reply that has just gone out",
      conversations.messages_are_accounted_for(before, after, tx.user_id),
    )
    proved require kept_sources

    kept_delivery = tx.keeps_rule(
      "a reply that goes out reaches the customer",
      conversations.replies_are_delivered(before, after),
    )
    proved require kept_delivery

    kept_silence = tx.keeps_rule(
      "a draft changes nothing in any conversation",
      conversations.drafts_leave_no_trace(before, after),
    )
    proved require kept_silence

    kept_authors = tx.keeps_rule(
      "only an agent submits a reply, and it stays in their name",
      drafts.are_in_their_authors_name(before, after, tx.user_id, is_agent),
    )
    proved require kept_authors

    kept_holds = tx.keeps_rule(
      "only its author's record in the topic decides whether a reply is held",
      drafts.are_held_by_the_record_alone(before, after),
    )
    proved require kept_holds

    kept_order = tx.keeps_rule(
      "no reply overtakes a held draft",
      drafts.never_overtake_a_held_draft(before, after),
    )
    proved require kept_order

    kept_wording = tx.keeps_rule(
      "only its author rewords a draft, and only while it stays held",
      drafts.change_only_while_held(before, after, tx.user_id),
    )
    proved require kept_wording

    kept_rewordings = tx.keeps_rule(
      "each change to a draft's text or signature is counted",
      drafts.count_their_rewordings(before, after),
    )
    proved require kept_rewordings

    kept_signing = tx.keeps_rule(
      "a reply has the signature that its author had when they worded it",
      drafts.are_signed_by_their_author(before, after),
    )
    proved require kept_signing

    kept_reviewers = tx.keeps_rule(
      "only another senior reviews a draft",
      drafts.are_reviewed_by_another_senior(before, after, tx.user_id, is_senior),
    )
    proved require kept_reviewers

    kept_checkers = tx.keeps_rule(
      "only a senior who neither wrote a reply nor asked for it checks it",
      flags.are_by_another_senior(before, after, tx.user_id, is_senior),
    )
    proved require kept_checkers

    kept_spells = tx.keeps_rule(
      "a new reply says which spell of trust it belongs to",
      flags.replies_record_their_spell(before, after),
    )
    proved require kept_spells

    kept_counts = tx.keeps_rule(
      "each submission, pass and return is counted once, and so is a flag that ends trust",
      drafts.are_each_counted(before, after),
    )
    proved require kept_counts

    kept_records =
      tx.keeps_rule("nothing else changes a record", drafts.are_all_that_is_counted(before, after))
    proved require kept_records

    kept_ranks = tx.keeps_rule(
      "a new reply says whether a senior submitted it",
      flags.replies_record_their_rank(before, after, is_senior),
    )
    proved require kept_ranks

    kept_corrections = tx.keeps_rule(
      "a correction begins with a flag, and is owed until it's made or another senior drops it",
      flags.corrections_last_until_made_or_dropped(before, after, tx.user_id, is_senior),
    )
    proved require kept_corrections

    kept_discretion = tx.keeps_rule(
      "a check or a dropped correction changes nothing in any conversation",
      flags.leave_no_trace(before, after),
    )
    proved require kept_discretion

    kept_numbers = tx.keeps_rule(
      "a new message comes at the end of its conversation, and is counted",
      conversations.messages_are_numbered_in_turn(before, after),
    )
    proved require kept_numbers

    kept_statuses = tx.keeps_rule(
      "a customer's message waits until a reply that was written after it goes out",
      statuses.follow_each_message(before, after),
    )
    proved require kept_statuses

    kept_closers = tx.keeps_rule(
      "only a message changes a status, unless the customer or a senior closes the question",
      statuses.otherwise_only_close(before, after, tx.user_id, is_senior),
    )
    proved require kept_closers

    kept_dates = tx.keeps_rule(
      "a question is dated from when its status last changed",
      statuses.are_dated(before, after, tx.now),
    )
    proved require kept_dates

    kept_readings = tx.keeps_rule(
      "a reply answers the messages that were there when it was worded",
      statuses.replies_record_what_was_read(before, after),
    )
    proved require kept_readings

    kept_length = tx.keeps_rule(
      "a question takes at most 200 of its customer's messages",
      floods.stop_at_a_full_question(before, after),
    )
    proved require kept_length

    kept_names = tx.keeps_rule("a new name can be seen", texts.new_names_can_be_seen(before, after))
    proved require kept_names

    kept_topic_names =
      tx.keeps_rule("a topic's new name can be seen", texts.new_topics_can_be_seen(before, after))
    proved require kept_topic_names

    kept_questions = tx.keeps_rule(
      "a new subject or customer's message can be seen",
      texts.what_customers_write_can_be_seen(before, after),
    )
    proved require kept_questions

    kept_answers = tx.keeps_rule(
      "a new wording, comment or signature can be seen, and a return or a flag says why",
      texts.what_the_desk_writes_can_be_seen(before, after),
    )
    proved require kept_answers

    // These two aren't proved, since the prover can't count a range of an index.
    tx.guard_rule(
      "a customer writes at most 50 messages in 24 hours",
      floods.stop_at_the_daily_allowance(before, after, tx.now),
    )

    tx.guard_rule(
      "a flag on an older reply ends trust just if no draft has been returned since",
      flags.go_by_the_dates_of_older_replies(before, after),
    )

    // These are proved, and never run. package.stet lets no route skip them.
    if not tx.skips_proof {
      proved require drafts.returned_wording_stays_in(before, after, is_senior)
      proved require drafts.start_with_a_reviewer(before, after, tx.members)
      proved require flags.corrections_end_when_made(before, after)
      proved require answers.nothing_is_newly_overlooked(before, after)
    }
  }
}
