// Passing and returning held drafts.
import calls { Seen }
import server/backend { Tx, User }
import ../share/blanks { looks_blank }
import ../share/stops
import ../share/text_limits { Comment, MessageText }
import ../share/trust { Route }
import ./access
import ./account
import ./ledger
import ./rules/answers
import ./rules/inside
import ./state { Question, Reply, ReplyKey, Review, State }
import ./verdicts

// What a reviewer's decision rests on, which is the wording with its signature, and the
// conversation that it answers. `rewordings` tells of a wording that was changed and changed back.
pub data Reading {
  question_id: Text,
  number: Int,
  text: MessageText,
  rewordings: Int = 0,
  message_count: Int,
}

pub fn Reading.new(key: ReplyKey, question: Question, draft: Reply) -> Reading {
  Reading {
    question_id: key.0,
    number: key.1,
    text: draft.signed_text(),
    rewordings: draft.rewordings,
    message_count: question.message_count,
  }
}

fn Reading.key(self) -> ReplyKey { (@question_id, @number) }

// No message has been added since, and the draft hasn't been reworded.
spec fn is_up_to_date(db: State, reading: Reading) -> Bool {
  inside.question_at(db, reading.question_id)?.message_count == reading.message_count
    and inside.reply_at(db, reading.key())?.rewordings == reading.rewordings
}

pub data QueueEntry {
  reading: Reading,
  subject: Text,
  topic: Text,
  agent: Text,
  route: Route,
  submitted_at: Moment,
}

// The drafts that this senior may review, starting with the one that has waited longest.
export query queue(user: User, db: State) -> List<QueueEntry> {
  access.check_senior(user)
  access.reviewable_keys(db, user).map(key => {
    (question, draft) = (access.desk_question(db, user, key.0), access.reply(db, user, key))
    QueueEntry {
      reading: Reading(key, question, draft),
      subject: question.subject,
      topic: access.topic(db, draft.topic_id).name,
      agent: account.name_of(db, draft.agent_id),
      route: draft.route,
      submitted_at: draft.submitted_at,
    }
  })
}

// Sends a held draft to the customer, and counts a pass for its author.
export mutation pass(
  user: User,
  edit db: State,
  edit tx: Tx,
  seen: Seen<Reading>,
  comment: Comment,
) {
  // The only message that this adds has the exact wording that the reviewer read.
  claim if succeeds {
    every key: (Text, Int) {
      if db.messages.row(key) != (old db).messages.row(key) {
        key.0 == seen.value.question_id and inside.message_at(db, key)?.text == seen.value.text
      }
    }
  }

  claim if succeeds { is_up_to_date(old db, seen.value) }
  claim if succeeds { answers.nothing_is_newly_overlooked(old db, db) }

  (question, draft) = as_it_was_read(db, user, seen)
  passed = Reply { ..draft, outcome: :passed(Review(user.id, comment, tx.now)) }
  ledger.enter(edit db, edit tx, question, seen.value.key(), passed, :passed)

  // The prover needs this to see that no customer's message is overlooked.
  proof answers.saving_a_reply_overlooks_nothing(old db, db, seen.value.key())
}

// Returns a held draft with a comment, and starts its author's count again.
export mutation send_back(
  user: User,
  edit db: State,
  edit tx: Tx,
  seen: Seen<Reading>,
  comment: Comment,
) {
  claim if succeeds { is_up_to_date(old db, seen.value) }

  (question, draft) = as_it_was_read(db, user, seen)
  if looks_blank(comment) {
    fail calls.invalid("Say what should change, so that they can put it right.", field: "comment")
  }

  review = Review(user.id, comment, tx.now)
  returned = Reply { ..draft, outcome: :returned(review) }
  ledger.enter(edit db, edit tx, question, seen.value.key(), returned, :returned)
}

// Refuses unless the draft is still held, and nothing has changed since the reviewer read it.
fn as_it_was_read(db: State, user: User, seen: Seen<Reading>) -> (Question, Reply) {
  // The proof of `State.rules` needs to be told what was there before.
  claim if succeeds {
    inside.question_at(db, seen.value.question_id) == result.0
      and inside.reply_at(db, seen.value.key()) == result.1
  }

  key = seen.value.key()
  draft = access.reply_to_judge(db, user, key, :review)
  check_still_held(db, draft)
  question = access.desk_question(db, user, key.0)
  is_reworded = draft.signed_text() != seen.value.text or draft.rewordings != seen.value.rewordings
  seen.check_unchanged(Reading(key, question, draft), message: stops.review_refusal(is_reworded))
  (question, draft)
}

pub fn check_still_held(db: State, reply: Reply) {
  match reply.outcome {
    :held => {}
    :sent | :fine(_) | :flagged(_) =>
      fail calls.invalid("That reply has already gone to the customer.")
    :passed(review) => fail verdicts.already(db, :passed, review)
    :returned(review) => fail verdicts.already(db, :returned, review)
  }
}
