// Checking replies that went straight out, and dropping the corrections that flags have asked for.
import calls { Seen }
import server/backend { Tx, User }
import server/private_rows { Private }
import ../share/blanks { looks_blank }
import ../share/text_limits { Comment }
import ./access
import ./conversation { Bookmark }
import ./ledger
import ./rules/answers
import ./rules/inside
import ./state { Correction, Outcome, Reply, ReplyKey, Review, State }
import ./verdicts

export mutation mark_fine(
  user: User,
  edit db: State,
  edit tx: Tx,
  seen: Seen<Bookmark>,
  number: Int,
  comment: Comment,
) {
  claim if succeeds { conversation.has_read_all(old db, seen.value) }

  (key, reply) = unchecked_reply(db, user, seen, number)
  review = Review(user.id, comment, tx.now)
  db.replies.put(key, Private(reply.agent_id, Reply { ..reply, outcome: :fine(review) }))
}

export mutation flag(
  user: User,
  edit db: State,
  edit tx: Tx,
  seen: Seen<Bookmark>,
  number: Int,
  comment: Comment,
  is_correction_owed: Bool,
) {
  spec flagged_key = (seen.value.question_id, number)
  claim if succeeds { conversation.has_read_all(old db, seen.value) }
  claim if succeeds { answers.nothing_is_newly_overlooked(old db, db) }
  claim if succeeds and is_correction_owed { db.corrections.row(flagged_key) is not none }
  claim if not is_correction_owed {
    identical(db.corrections.contents(), (old db).corrections.contents())
  }

  // A flag never gives trust. It can only end the spell of trust in which its reply was sent.
  claim every agent_id: Text {
    every topic_id: Text {
      if db.standing(agent_id, topic_id) != (old db).standing(agent_id, topic_id) {
        db.standing(agent_id, topic_id) is :learning(0)
          and inside.reply_at(old db, flagged_key) is some(sent)
          and (sent.agent_id, sent.topic_id) == (agent_id, topic_id)
          and (old db).standing(agent_id, topic_id) is :trusted(_)
          and (old db).restarts(agent_id, topic_id) == (sent.restarts else 0)
      }
    }
  }

  (key, reply) = unchecked_reply(db, user, seen, number)
  if looks_blank(comment) {
    fail calls.invalid("Say what was wrong, so that they can put it right.", field: "comment")
  }

  if db.is_trusted_since(reply) { ledger.count(edit db, key, reply, :flagged) }
  if is_correction_owed {
    first_number = db.replies.count_under(key.0)
    db.corrections.put(key, Correction { agent_id: reply.agent_id, first_number })
  }

  review = Review(user.id, comment, tx.now)
  spec unchecked = reply
  spec outcome = Outcome.flagged(review)
  db.replies.put(key, Private(reply.agent_id, Reply { ..reply, outcome: :flagged(review) }))

  // The proof of `State.rules` needs to be told what was saved.
  prove inside.reply_at(old db, key) == unchecked
  prove inside.reply_at(db, key) == Reply { ..unchecked, outcome }

  // Each reply that was out still is, and answers the same messages.
  prove every reply_key: ReplyKey {
    if inside.reply_at(old db, reply_key) is some(earlier) and earlier.is_out() {
      inside.reply_at(db, reply_key) is some(saved)
        and saved.is_out()
        and saved.messages_read == earlier.messages_read
    }
  }

  prove every message_key: (Text, Int) {
    if answers.awaits_a_reply(db, message_key) { answers.awaits_a_reply(old db, message_key) }
  }
}

// The flag stays, and so does whatever it did to its author's record.
export mutation drop_correction(user: User, edit db: State, seen: Seen<Bookmark>, number: Int) {
  claim if succeeds { conversation.has_read_all(old db, seen.value) }

  key = (copy seen.value.question_id, number)
  _ = access.reply_to_judge(db, user, key, :check)
  if not db.corrections.has(key) { fail calls.invalid("No correction is owed for that reply.") }
  conversation.check_all_read(access.desk_question(db, user, key.0), seen)
  db.corrections.remove(key)
}

// Refuses unless the user may check this reply, nobody has yet, and they've seen every message.
fn unchecked_reply(db: State, user: User, seen: Seen<Bookmark>, number: Int) -> (ReplyKey, Reply) {
  key = (copy seen.value.question_id, number)
  reply = access.reply_to_judge(db, user, key, :check)
  match reply.outcome {
    :sent => {}
    :fine(review) => fail verdicts.already(db, :fine, review)
    :flagged(review) => fail verdicts.already(db, :flagged, review)
    :held | :passed(_) | :returned(_) =>
      fail calls.invalid("Only a reply that went straight out can be checked.")
  }

  conversation.check_all_read(access.desk_question(db, user, key.0), seen)
  (key, reply)
}
