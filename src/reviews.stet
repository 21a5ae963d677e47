// Passing and returning held drafts.
import calls { Seen }
import server/backend { Tx, User }
import ../share/blanks { looks_blank }
import ../share/stops
import ../share/text_limits { Comment, MessageText }
import ../share/trust { Route }
import ./access
import ./account
import ./ledger
import ./rules/answers
import ./rules/inside
import ./state { Question, Reply, ReplyKey, Review, State }
import ./verdicts

// What a reviewer's decision rests on, which is the wording with its signature, and the
// conversation that it answers. `rewordings` tells of a wording that was changed and changed back.
pub data Reading {
  question_id: Text,
  number: Int,
  text: MessageText,
  rewordings: Int = 0,
  message_count: Int,
}

pub fn Reading.new(key: ReplyKey, question: Question, draft: Reply) -> Reading {
  Reading {
    question_id: key.0,
    number: key.1,
    text: draft.signed_text(),
    rewordings: draft.rewordings,
    message_count: question.message_count,
  }
}

fn Reading.key(self) -> ReplyKey { (@question_id, @number) }

// No message has been added since, and the draft hasn't been reworded.
spec fn is_up_to_date(db: State, reading: Reading) -> Bool {
  inside.question_at(db, reading.question_id)?.message_count == reading.message_count
    and inside.reply_at(db, reading.key())?.rewordings == reading.rewordings
}

pub data QueueEntry {
  reading: Reading,
  subject: Text,
  topic: Text,
  agent: Text,
  route: Route,
  submitted_at: Moment,
}

// The drafts that this senior may review, starting with the one that has waited longest.
export query queue(user: User, db: State) -> List<QueueEntry> {
  access.check_senior(user)
  access.reviewable_keys(db, user).map(key => {
    (question, draft) = (access.desk_question(db, user, key.0), access.reply(db, user, key))
    QueueEntry {
      reading: Reading(key, question, draft),
      subject: question.subject,
      topic: access.topic(db, draft.topic_id).name,
      agent: account.name_of(db, draft.agent_id),
      route: draft.route,
      submitted_at: draft.submitted_at,
    }
  })
}

export mutation pass(
  user: User,
  edit db: State,
  edit tx: Tx,
  seen: Seen<Reading>,
  comment: Comment,
) {
  // The only message that this adds has the exact wording that the reviewer read.
  claim if succeeds {
    every key: (Text, Int) {
      if db.messages.row(key) != (old db).messages.row(key) {
        key.0 == seen.value.question_id and inside.message_at(db, key)?.text == seen.value.text
      }
    }
  }

  claim if succeeds { is_up_to_date(old db, seen.value) }
  claim if succeeds { answers.nothing_is_newly_overlooked(old db, db) }

  (question, draft) = as_it_was_read(db, user, seen)
  spec held = draft
  passed = Reply { ..draft, outcome: :passed(Review(user.id, comment, tx.now)) }
  ledger.enter(edit db, edit tx, question, seen.value.key(), passed, :passed)

  // This adds no customer's message, and changes no reply that was out.
  prove every key: (Text, Int) {
    if inside.message_at(db, key) is some(message) and message.reply_number is none {
      inside.message_at(old db, key) == message
    }
  }

  prove every key: ReplyKey {
    if inside.reply_at(old db, key) is some(earlier) and earlier.is_out() {
      inside.reply_at(db, key) == earlier
    }
  }

  // Whatever awaits a reply now did so before, and came after this draft was worded.
  prove every key: (Text, Int) {
    if answers.awaits_a_reply(db, key) { answers.awaits_a_reply(old db, key) }
  }

  prove inside.reply_at(db, seen.value.key()) == passed
  prove every position: Int {
    if answers.awaits_a_reply(db, (seen.value.question_id, position)) {
      passed.messages_read <= position
    }
  }

  // The proof of `State.rules` needs to be told what was there before.
  prove inside.question_at(old db, seen.value.question_id) == question
  prove inside.reply_at(old db, seen.value.key()) == held
}

export mutation send_back(
  user: User,
  edit db: State,
  edit tx: Tx,
  seen: Seen<Reading>,
  comment: Comment,
) {
  claim if succeeds { is_up_to_date(old db, seen.value) }

  (question, draft) = as_it_was_read(db, user, seen)
  if looks_blank(comment) {
    fail calls.invalid("Say what should change, so that they can put it right.", field: "comment")
  }

  review = Review(user.id, comment, tx.now)
  spec held = draft
  returned = Reply { ..draft, outcome: :returned(review) }
  ledger.enter(edit db, edit tx, question, seen.value.key(), returned, :returned)

  // The proof of `State.rules` needs to be told what was saved.
  prove inside.reply_at(old db, seen.value.key()) == held
  prove inside.reply_at(db, seen.value.key()) == returned
}

// Refuses unless the draft is still held, and nothing has changed since the reviewer read it.
fn as_it_was_read(db: State, user: User, seen: Seen<Reading>) -> (Question, Reply) {
  key = seen.value.key()
  draft = access.reply_to_judge(db, user, key, :review)
  check_still_held(db, draft)
  question = access.desk_question(db, user, key.0)
  is_reworded = draft.signed_text() != seen.value.text or draft.rewordings != seen.value.rewordings
  seen.check_unchanged(Reading(key, question, draft), message: stops.review_refusal(is_reworded))
  (question, draft)
}

pub fn check_still_held(db: State, reply: Reply) {
  match reply.outcome {
    :held => {}
    :sent | :fine(_) | :flagged(_) =>
      fail calls.invalid("That reply has already gone to the customer.")
    :passed(review) => fail verdicts.already(db, :passed, review)
    :returned(review) => fail verdicts.already(db, :returned, review)
  }
}
