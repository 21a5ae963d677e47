// What's been said about a question, which is the same for the customer and for the desk.
import calls { Seen }
import server/private_rows { Private }
import ../share/stops
import ./account
import ./rules/inside
import ./state { Message, Question, State }

// This leaves out a reply's number, which would show how many drafts came before it.
pub data Line { key position: Int, author: Text, is_reply: Bool, text: Text, sent_at: Moment }

pub fn Line.new(db: State, position: Int, message: Message) -> Line {
  Line {
    position,
    author: account.name_of(db, message.author_id),
    is_reply: message.reply_number is not none,
    text: message.text,
    sent_at: message.sent_at,
  }
}

// How much of a conversation someone had in front of them when they acted.
pub data Bookmark { question_id: Text, message_count: Int }

pub spec fn has_read_all(db: State, bookmark: Bookmark) -> Bool {
  inside.question_at(db, bookmark.question_id)?.message_count == bookmark.message_count
}

pub fn check_all_read(question: Question, seen: Seen<Bookmark>) {
  seen.check_unchanged(
    Bookmark { ..seen.value, message_count: question.message_count },
    message: stops.new_message,
  )
}

pub fn save(edit db: State, id: Str, question: Question) {
  db.questions.put(id, Private(question.customer_id, question))
}

// Saves the question, with one more message.
pub fn append(edit db: State, id: Str, question: Question, take message: Message) {
  db.messages.insert((id, question.message_count), Private(question.customer_id, message))
  save(edit db, id, Question { ..question, message_count: question.message_count + 1 })
}
