// Checking replies that went straight out, and dropping the corrections that flags have asked for.
import calls { Seen }
import server/backend { Tx, User }
import ../share/blanks { looks_blank }
import ../share/text_limits { Comment }
import ./access
import ./conversation { Bookmark }
import ./ledger
import ./rules/answers
import ./rules/inside
import ./state { Correction, Reply, ReplyKey, Review, State }
import ./verdicts

// Saves the verdict, and changes nothing else.
export mutation mark_fine(
  user: User,
  edit db: State,
  edit tx: Tx,
  seen: Seen<Bookmark>,
  number: Int,
  comment: Comment,
) {
  claim if succeeds { conversation.has_read_all(old db, seen.value) }
  claim if succeeds { answers.nothing_is_newly_overlooked(old db, db) }

  (key, reply) = unchecked_reply(db, user, seen, number)
  review = Review(user.id, comment, tx.now)
  ledger.save(edit db, key, Reply { ..reply, outcome: :fine(review) })

  // The prover needs this to see that no customer's message is overlooked.
  proof answers.saving_a_reply_overlooks_nothing(old db, db, key)
}

// Saves the verdict, ends the spell of trust in which the reply was sent if that's still going, and
// leaves a correction owed if the senior asks for one.
export mutation flag(
  user: User,
  edit db: State,
  edit tx: Tx,
  seen: Seen<Bookmark>,
  number: Int,
  comment: Comment,
  is_correction_owed: Bool,
) {
  spec flagged_key = (seen.value.question_id, number)
  claim if succeeds { conversation.has_read_all(old db, seen.value) }
  claim if succeeds { answers.nothing_is_newly_overlooked(old db, db) }
  claim only_ends_its_spell(old db, db, flagged_key)
  claim if succeeds and is_correction_owed { db.corrections.row(flagged_key) is not none }
  claim if not is_correction_owed {
    identical(db.corrections.contents(), (old db).corrections.contents())
  }

  (key, reply) = unchecked_reply(db, user, seen, number)
  if looks_blank(comment) {
    fail calls.invalid("Say what was wrong, so that they can put it right.", field: "comment")
  }

  if db.is_trusted_since(reply) { ledger.count(edit db, key, reply, :flagged) }
  if is_correction_owed {
    first_number = db.replies.count_under(key.0)
    db.corrections.put(key, Correction { agent_id: reply.agent_id, first_number })
  }

  review = Review(user.id, comment, tx.now)
  ledger.save(edit db, key, Reply { ..reply, outcome: :flagged(review) })

  // The prover needs this to see that no customer's message is overlooked.
  proof answers.saving_a_reply_overlooks_nothing(old db, db, key)
}

// A flag never gives trust. It can only end the spell of trust in which its reply was sent.
spec fn only_ends_its_spell(before: State, after: State, flagged_key: ReplyKey) -> Bool {
  every agent_id: Text {
    every topic_id: Text {
      if after.standing(agent_id, topic_id) != before.standing(agent_id, topic_id) {
        after.standing(agent_id, topic_id) is :learning(0)
          and inside.reply_at(before, flagged_key) is some(sent)
          and (sent.agent_id, sent.topic_id) == (agent_id, topic_id)
          and before.standing(agent_id, topic_id) is :trusted(_)
          and before.restarts(agent_id, topic_id) == (sent.restarts else 0)
      }
    }
  }
}

// The flag stays, and so does whatever it did to its author's record.
export mutation drop_correction(user: User, edit db: State, seen: Seen<Bookmark>, number: Int) {
  claim if succeeds { conversation.has_read_all(old db, seen.value) }

  key = (copy seen.value.question_id, number)
  _ = access.reply_to_judge(db, user, key, :check)
  if not db.corrections.has(key) { fail calls.invalid("No correction is owed for that reply.") }
  conversation.check_all_read(access.desk_question(db, user, key.0), seen)
  db.corrections.remove(key)
}

// Refuses unless the user may check this reply, nobody has yet, and they've seen every message.
fn unchecked_reply(db: State, user: User, seen: Seen<Bookmark>, number: Int) -> (ReplyKey, Reply) {
  // The proof of `State.rules` needs to be told what was there before.
  claim if succeeds { inside.reply_at(db, result.0) == result.1 }

  key = (copy seen.value.question_id, number)
  reply = access.reply_to_judge(db, user, key, :check)
  match reply.outcome {
    :sent => {}
    :fine(review) => fail verdicts.already(db, :fine, review)
    :flagged(review) => fail verdicts.already(db, :flagged, review)
    :held | :passed(_) | :returned(_) =>
      fail calls.invalid("Only a reply that went straight out can be checked.")
  }

  conversation.check_all_read(access.desk_question(db, user, key.0), seen)
  (key, reply)
}
