// Writing replies.
import calls { Seen }
import server/backend { Tx, User }
import ../share/trust { Route }
import ./access
import ./conversation { Bookmark }
import ./ledger
import ./state { Reply, State, Wording }

// The agent can't choose whether this is held. The result tells them what became of it.
export mutation submit(
  user: User,
  edit db: State,
  edit tx: Tx,
  seen: Seen<Bookmark>,
  text: Wording,
) -> Route {
  id = seen.value.question_id
  question = access.desk_question(db, user, id)
  conversation.check_all_read(question, seen)
  if question.status is :closed { fail calls.invalid("This question has been closed.") }
  if access.has_held_draft(db, user, id) {
    fail calls.invalid("A draft for this question is already waiting for review.")
  }

  route = db.standing(user.id, question.topic_id).route()
  reply = Reply {
    agent_id: user.id,
    topic_id: question.topic_id,
    text,
    messages_read: question.message_count,
    submitted_at: tx.now,
    route,
    outcome: if route is :straight_out { :sent } else { :held },
  }

  key = (copy id, db.replies.count_under(id))
  if db.replies.has(key) { panic("a question's replies are numbered from 0") }
  ledger.enter(edit db, question, key, reply, :submitted, tx.now)
  route
}
