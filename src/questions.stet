// A customer's side of the desk.
import calls { Seen }
import server/backend { Tx, User }
import server/private_rows { Private }
import ../share/text_limits { NewSubject, NewWording }
import ./access
import ./allowance
import ./conversation { Bookmark, Line }
import ./rules/inside
import ./state { Message, Question, State }

pub type Status = state.Status

pub data Summary { key id: Text, subject: Text, topic: Text, status: Status, since: Moment }
pub data Thread { summary: Summary, lines: List<Line>, bookmark: Bookmark, my_id: Text }

fn summarize(db: State, id: Str, question: Question) -> Summary {
  Summary {
    id,
    subject: question.subject,
    topic: access.topic(db, question.topic_id).name,
    status: question.status,
    since: question.since,
  }
}

// The newest comes first.
export query mine(user: User, db: State) -> List<Summary> {
  claim if succeeds {
    every summary in result { is_own_summary(db, user, summary) }
  }

  claim if succeeds {
    every id: Text {
      if db.questions.row(id)?.owner == user.id { result.any(it => it.id == id) }
    }
  }

  ids = db.questions.all_with_key(it => it.customer, user.id).reversed().keys()
  ids.map(id => summarize(db, id, access.own_question(db, user, id)))
}

export query thread(user: User, db: State, id: Text) -> Thread {
  claim if succeeds {
    result.summary.id == id and is_own_summary(db, user, result.summary)
  }

  claim if succeeds {
    every line in result.lines { is_line_of(db, id, line) }
  }

  question = access.own_question(db, user, id)
  Thread {
    summary: summarize(db, id, question),
    lines: access.messages(db, user, id).map(((position, message)) => Line(db, position, message)),
    bookmark: Bookmark { question_id: id, message_count: question.message_count },
    my_id: user.id,
  }
}

// These two name every field, so that nothing else can be slipped into one.
spec fn is_own_summary(db: State, user: User, summary: Summary) -> Bool {
  Summary { id, subject, topic, status, since } = summary
  question = inside.question_at(db, id) else return false
  db.questions.row(id)?.owner == user.id
    and db.topics.row(question.topic_id)?.name == topic
    and subject == question.subject
    and status == question.status
    and since == question.since
}

spec fn is_line_of(db: State, question_id: Text, line: Line) -> Bool {
  Line { position, author, is_reply, text, sent_at } = line
  message = inside.message_at(db, (question_id, position)) else return false
  author == (db.names.row(message.author_id) else "")
    and is_reply == (message.reply_number is not none)
    and text == message.text
    and sent_at == message.sent_at
}

export mutation ask(
  user: User,
  edit db: State,
  edit tx: Tx,
  topic_id: Text,
  subject: NewSubject,
  text: NewWording,
) -> Text {
  claim succeeds
    == ((old db).topics.row(topic_id)?.is_retired == false
      and allowance.time_to_wait((old db).messages, user.id, tx.now) is none)

  // Even an agent's question is saved as it was typed, with no signature.
  claim if succeeds { inside.message_at(db, (result, 0))?.text == text }

  // secrecy.stet can't compare two runs' ids, so this says that nothing is hidden in one.
  claim if succeeds { last Tx.new_id(_) returned drawn and result == drawn }

  access.check_topic_is_open(db, topic_id)
  allowance.check_daily(db.messages, user.id, tx.now)
  id = tx.new_id()
  question = Question { customer_id: user.id, topic_id, subject, since: tx.now }
  db.questions.insert(id, Private(user.id, question))
  conversation.append(edit db, id, question, Message { author_id: user.id, text, sent_at: tx.now })

  // The proof of `State.rules` needs to be told what was saved.
  prove inside.question_at(db, id) == Question { ..question, message_count: 1 }
  prove inside.message_at(db, (id, 0)) == Message { author_id: user.id, text, sent_at: tx.now }
  id
}

// This also reopens a question that was closed.
export mutation follow_up(user: User, edit db: State, edit tx: Tx, id: Text, text: NewWording) {
  claim succeeds
    == ((old db).questions.row(id)?.owner == user.id
      and allowance.written_on((old db).messages, id).size < 200
      and allowance.time_to_wait((old db).messages, user.id, tx.now) is none)

  claim if succeeds {
    inside.question_at(old db, id) is some(asked)
      and inside.message_at(db, (id, asked.message_count))?.text == text
  }

  question = access.own_question(db, user, id).with_status(:waiting, tx.now)

  // Waiting wouldn't make room in a full question, so that refusal comes first.
  allowance.check_room(db.messages, id)
  allowance.check_daily(db.messages, user.id, tx.now)
  conversation.append(edit db, id, question, Message { author_id: user.id, text, sent_at: tx.now })

  // The proof of `State.rules` needs to be told what was saved.
  prove inside.question_at(old db, id)?.with_status(:waiting, tx.now) == question
  prove inside.question_at(db, id) is some(saved)
    and saved.message_count == question.message_count + 1
    and Question { ..saved, message_count: question.message_count } == question
  prove inside.message_at(db, (id, question.message_count))
    == Message { author_id: user.id, text, sent_at: tx.now }
}

export mutation close(user: User, edit db: State, edit tx: Tx, seen: Seen<Bookmark>) {
  claim if succeeds { conversation.has_read_all(old db, seen.value) }

  id = seen.value.question_id
  question = access.own_question(db, user, id)
  conversation.check_all_read(question, seen)
  conversation.save(edit db, id, question.with_status(:closed, tx.now))
}
