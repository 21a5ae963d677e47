// The tables that the server saves, and where their rules are. Rows are held in memory, and each
// change is synced to a log on disk before the reply is sent.
part state/rows, state/indexes

import server/members
import server/private_rows { Private }
import server/saved_state
import server/store
import ../share/blanks { is_same_wording }
import ../share/text_limits {
  Comment, MessageText, SavedSubject, SavedUserName, SavedWording, Signature, TopicHint, TopicName,
}
import ../share/trust { Route, Standing }
import ./roles { Role }
import ./rules/answers
import ./rules/conversations
import ./rules/corrections
import ./rules/drafts
import ./rules/earned_trust
import ./rules/flags
import ./rules/floods
import ./rules/permissions
import ./rules/statuses
import ./rules/texts

pub type Messages = store.Table<(Text, Int), Private<Message>, store.InMemory, MessageIndexes>
pub type Corrections = store.Table<ReplyKey, Correction>

pub type State {
  // By user id. Show these to others, and not email addresses.
  pub names: store.Table<Text, SavedUserName> = store.Table(),
  pub topics: store.Table<Text, Topic> = store.Table(),  // by id

  // These belong to the customer. A message's key is its question and its position there.
  pub questions: store.Table<Text, Private<Question>, store.InMemory, QuestionIndexes> =
    store.Table(),
  pub messages: Messages = store.Table(),

  // These belong to their authors. A customer only ever gets a copy of the text, as a message.
  pub replies: store.Table<ReplyKey, Private<Reply>, store.InMemory, ReplyIndexes> = store.Table(),
  pub records: store.Table<(Text, Text), Record> = store.Table(),  // by agent and topic

  // By the flagged reply. Each is removed once it's been made or dropped.
  pub corrections: Corrections = store.Table(),

  // The id of the agent who is working on each question.
  pub assignees: store.Table<Text, Text> = store.Table(),

  pub signatures: store.Table<Text, Signature> = store.Table(),  // by agent
}

pub State is store.Tables

pub fn State.standing(self, agent_id: Str, topic_id: Str) -> Standing {
  // The rules and the code both call this, so only this claim would notice a mistake in it.
  claim if @records.row((agent_id, topic_id)) is some(record) {
    result == record.standing
  } else {
    result is :learning(0)
  }

  @records.get((agent_id, topic_id))?.standing else trust.beginner
}

pub fn State.restarts(self, agent_id: Str, topic_id: Str) -> Int {
  // The rules and the code both call this, so only this claim would notice a mistake in it.
  claim result == (@records.row((agent_id, topic_id))?.restarts else 0)

  @records.get((agent_id, topic_id))?.restarts else 0
}

// Whether the author of a reply that went straight out has been trusted in its topic ever since.
pub fn State.is_trusted_since(self, reply: Reply) -> Bool {
  (agent_id, topic_id) = (reply.agent_id, reply.topic_id)
  if @standing(agent_id, topic_id) is not :trusted(_) { return false }
  if reply.restarts is some(restarts) { return restarts == @restarts(agent_id, topic_id) }

  // This is from before restarts were counted, and only their dates tell of those from back then.
  returns = @replies.all_by(it => it.returned_at).under((agent_id, topic_id))
  @restarts(agent_id, topic_id) == 0
    and returns.from((agent_id, topic_id, reply.submitted_at)).count() == 0
}

// No reply has this key if the question has none.
pub fn State.latest_reply_key(self, question_id: Str) -> ReplyKey {
  (question_id, @replies.count_under(question_id) - 1)
}

pub const database = saved_state.Database<State>.new()

// Users sign in with an email address that they've shown is theirs. Their session is in a cookie.
pub const store_options: saved_state.Options = saved_state.Options {
  members: members.Options {
    token_transport: :cookie,
    names: :confirmed_emails,
    // This lets one admin remove another who has left.
    top_role: Role.admin.rank(),
  },
}

pub State is saved_state.Stored {
  keeps_members = true
  keeps_jobs = true
  staff_role = Role.admin.rank()  // The lowest rank for an export that takes `Staff`.

  // This runs after every change, whichever mutation, job or sign-up made it. If a rule is broken,
  // nothing is saved. Each file in rules/ begins with a list of its own rules, in `enforce`.
  fn rules(before: State, after: State, edit tx: saved_state.Tx) {
    // A new table won't compile until it's listed here, so that it gets its rules too.
    State {
      names: _,
      topics: _,
      questions: _,
      messages: _,
      replies: _,
      records: _,
      corrections: _,
      assignees: _,
      signatures: _,
    } = after

    permissions.enforce(before, after, edit tx)    // names, topics, assignees and signatures
    conversations.enforce(before, after, edit tx)  // questions and their messages
    drafts.enforce(before, after, edit tx)         // submitting, rewording and reviewing
    earned_trust.enforce(before, after, edit tx)   // what's held, and what changes a record
    corrections.enforce(before, after, edit tx)    // when one is owed, made and dropped
    flags.enforce(before, after, edit tx)          // checking a reply that went straight out
    statuses.enforce(before, after, edit tx)       // waiting, answered and closed
    floods.enforce(before, after, edit tx)         // how much a customer writes
    texts.enforce(before, after, edit tx)          // text that looks blank

    // A rule in this form is proved, and never runs. package.stet lets no route skip it.
    if not tx.skips_proof {
      proved require answers.nothing_is_newly_overlooked(before, after)
    }
  }
}
