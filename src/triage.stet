// Deciding who answers a question, under which topic, and whether it needs an answer at all.
import calls { Seen }
import server/backend { Tx, User }
import ./access
import ./conversation { Bookmark }
import ./state { Question, State }

// Where a question stood when someone chose to act on it.
pub data Placement { question_id: Text, topic_id: Text, assignee_id: Text? }

pub fn Placement.new(db: State, id: Str, question: Question) -> Placement {
  Placement { question_id: id, topic_id: question.topic_id, assignee_id: db.assignees.get(id) }
}

// Any agent may take a question over, so that it isn't stuck with someone who is away.
export mutation take_on(user: User, edit db: State, seen: Seen<Placement>) {
  _ = as_it_was_seen(db, user, seen)
  db.assignees.put(seen.value.question_id, user.id)
}

export mutation hand_back(user: User, edit db: State, id: Text) {
  _ = access.desk_question(db, user, id)
  access.check_not_taken(db, user, id)
  db.assignees.remove(id)
}

// If agents could do this, they could answer anything under a topic where they're trusted.
export mutation move_to(user: User, edit db: State, seen: Seen<Placement>, topic_id: Text) {
  access.check_senior(user)
  question = as_it_was_seen(db, user, seen)
  access.check_topic_is_open(db, topic_id)
  conversation.save(edit db, seen.value.question_id, Question { ..question, topic_id })
}

export mutation close(user: User, edit db: State, edit tx: Tx, seen: Seen<Bookmark>) {
  claim if succeeds { conversation.has_read_all(old db, seen.value) }

  access.check_senior(user)
  id = seen.value.question_id
  question = access.desk_question(db, user, id)
  conversation.check_all_read(question, seen)
  conversation.save(edit db, id, question.with_status(:closed, tx.now))
}

fn as_it_was_seen(db: State, user: User, seen: Seen<Placement>) -> Question {
  question = access.desk_question(db, user, seen.value.question_id)
  seen.check_unchanged(Placement(db, seen.value.question_id, question))
  question
}
