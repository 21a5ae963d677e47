// What the server saves, and the rules that it follows. Rows are held in memory, and each change is
// synced to a log on disk before the reply is sent.
import server/members
import server/private_rows { Private }
import server/saved_state
import server/store
import ./roles { Role }
import ./rules/conversations

// A form shows the message that follows each `where`.
pub type UserName = Text
  where not it.is_blank() and it.char_count() <= 100, "Enter a name of up to 100 characters."

pub type TopicName = Text
  where not it.is_blank() and it.char_count() <= 30, "Enter a name of up to 30 characters."

pub type TopicHint = Text where it.char_count() <= 100, "Keep this to 100 characters."

// A retired topic takes no new questions. It's kept, since questions and records refer to it.
pub data Topic { name: TopicName, hint: TopicHint, is_retired: Bool = false }

pub type Subject = Text
  where not it.is_blank() and it.char_count() <= 120, "Enter a subject of up to 120 characters."

pub type Wording = Text
  where not it.is_blank() and it.char_count() <= 5_000,
    "Write something, in up to 5,000 characters."

pub type Status = waiting | answered | closed

// Its customer may know all of this, so nothing about a draft belongs here.
pub data Question {
  customer_id: Text,
  topic_id: Text,
  subject: Subject,
  status: Status = :waiting,
  since: Moment,  // when it got that status
  message_count: Int = 0,
}

pub fn Question.with_status(self, status: Status, now: Moment) -> Question {
  Question { ..self, status, since: if status == @status { @since } else { now } }
}

pub data QuestionIndexes { customer: store.Index<Text>, status: store.Index<Text> }

pub QuestionIndexes is store.Indexes<Text, Private<Question>> {
  fn add_keys(edit self, _id: Text, row: Private<Question>) {
    @customer.add(row.owner)
    @status.add(row.read_for_index(@status).status.name)
  }
}

// Something that the customer wrote, or else the reply with this number, once it has been sent.
pub data Message { author_id: Text, text: Wording, sent_at: Moment, reply_number: Int? = none }

pub type State {
  // By user id. Show these to others, and not email addresses.
  pub names: store.Table<Text, UserName> = store.Table(),
  pub topics: store.Table<Text, Topic> = store.Table(),  // by id

  // These belong to the customer. A message's key is its question and its position there.
  pub questions: store.Table<Text, Private<Question>, store.InMemory, QuestionIndexes> =
    store.Table(),
  pub messages: store.Table<(Text, Int), Private<Message>> = store.Table(),
}

pub State is store.Tables

pub const database = saved_state.Database<State>.new()

// Users sign in with an email address that they've shown is theirs. Their session is in a cookie.
pub const store_options: saved_state.Options = saved_state.Options {
  members: members.Options {
    token_transport: :cookie,
    names: :confirmed_emails,
    // So that an admin who leaves can be removed by another. Any admin can then demote or disable
    // the rest, so say that in your README.
    top_role: Role.admin.rank(),
  },
}

pub State is saved_state.Stored {
  keeps_members = true
  keeps_jobs = true
  staff_role = Role.admin.rank()  // The lowest rank for an export that takes `Staff`.

  // This runs after every change, whichever mutation, job or sign-up made it. If a rule is broken,
  // nothing is saved.
  fn rules(before: State, after: State, edit tx: saved_state.Tx) {
    State { names, topics, questions: _, messages: _ } = after

    only_own_name = names.all_changes(before.names, (member_id, _, _) => member_id == tx.user_id)
    tx.guard_rule(
      "only an admin can set someone else's name",
      only_own_name or tx.role >= Role.admin.rank(),
    )

    topics_stay = topics.all_changes(before.topics, (_, _, topic) => topic is not none)
    kept_topics = tx.keeps_rule("a topic is never removed", topics_stay)
    proved require kept_topics

    // The server adds the first topics itself, before it takes any requests.
    may_edit_topics = tx.role >= Role.senior.rank()
      or before.topics.size() == 0
      or topics.all_changes(before.topics, (_, _, _) => false)
    kept_topic_editors = tx.keeps_rule("only a senior changes the topics", may_edit_topics)
    proved require kept_topic_editors

    kept_customers = tx.keeps_rule(
      "a question stays with the customer who asked it",
      conversations.questions_stay_with_their_customer(before, after, tx.user_id),
    )
    proved require kept_customers

    kept_messages = tx.keeps_rule(
      "a message is never changed or removed",
      conversations.messages_are_final(before, after),
    )
    proved require kept_messages

    kept_sources = tx.keeps_rule(
      "a message is the customer's own",
      conversations.messages_are_accounted_for(before, after, tx.user_id),
    )
    proved require kept_sources
  }
}
