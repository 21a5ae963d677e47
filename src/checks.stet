// Checking replies that went straight out, and dropping the corrections that flags have asked for.
import calls { Seen }
import server/backend { Tx, User }
import server/private_rows { Private }
import ./access
import ./account
import ./conversation { Bookmark }
import ./ledger
import ./state { Correction, Reply, ReplyKey, Review, State }

pub type Comment = state.Comment

export mutation mark_fine(
  user: User,
  edit db: State,
  edit tx: Tx,
  seen: Seen<Bookmark>,
  number: Int,
  comment: Comment,
) {
  (key, reply) = unchecked_reply(db, user, seen, number)
  review = Review { reviewer_id: user.id, comment, at: tx.now }
  db.replies.put(key, Private(reply.agent_id, Reply { ..reply, outcome: :fine(review) }))
}

export mutation flag(
  user: User,
  edit db: State,
  edit tx: Tx,
  seen: Seen<Bookmark>,
  number: Int,
  comment: Comment,
  is_correction_owed: Bool,
) {
  (key, reply) = unchecked_reply(db, user, seen, number)
  if comment.is_blank() {
    fail calls.invalid("Say what was wrong, so that they can put it right.", field: "comment")
  }

  if is_correction_owed {
    first_number = db.replies.count_under(key.0)
    db.corrections.put(key, Correction { agent_id: reply.agent_id, first_number })
  }

  if db.is_trusted_since(reply) { ledger.count(edit db, key, reply, :flagged) }
  review = Review { reviewer_id: user.id, comment, at: tx.now }
  db.replies.put(key, Private(reply.agent_id, Reply { ..reply, outcome: :flagged(review) }))
}

// The flag stays, and so does whatever it did to its author's record.
export mutation drop_correction(user: User, edit db: State, seen: Seen<Bookmark>, number: Int) {
  key = (copy seen.value.question_id, number)
  _ = access.reply_to_check(db, user, key)
  if not db.corrections.has(key) { fail calls.invalid("No correction is owed for that reply.") }
  conversation.check_all_read(access.desk_question(db, user, key.0), seen)
  db.corrections.remove(key)
}

// Refuses unless the user may check this reply, nobody has yet, and they've seen every message.
fn unchecked_reply(db: State, user: User, seen: Seen<Bookmark>, number: Int) -> (ReplyKey, Reply) {
  key = (copy seen.value.question_id, number)
  reply = access.reply_to_check(db, user, key)
  match reply.outcome {
    :sent => {}
    :fine(review) => fail already(db, review, "marked this reply Fine")
    :flagged(review) => fail already(db, review, "flagged this reply")
    :held | :passed(_) | :returned(_) =>
      fail calls.invalid("Only a reply that went straight out can be checked.")
  }

  conversation.check_all_read(access.desk_question(db, user, key.0), seen)
  (key, reply)
}

fn already(db: State, review: Review, deed: Str) -> calls.CallError {
  calls.invalid("{account.name_of(db, review.reviewer_id)} has already {deed}.")
}
