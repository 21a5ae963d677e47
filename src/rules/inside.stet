// The rules have to look inside everyone's rows. A claim in main.stet stops any other code from
// calling these.
import server/private_rows { Private }
import ../state { Message, Question, Reply, ReplyKey, State }

pub fn question_at(db: State, id: Str) -> Question? { open(try db.questions.get(id)) }
pub fn message_at(db: State, key: (Text, Int)) -> Message? { open(try db.messages.get(key)) }
pub fn reply_at(db: State, key: ReplyKey) -> Reply? { open(try db.replies.get(key)) }

pub fn open<T: Copy + Owned>(row: Private<T>) -> T? {
  copy try row.read(private_rows.read_as(row.owner))
}
