// What follows from submitting, reviewing or checking a reply.
import server/backend { Tx }
import server/private_rows { Private }
import ../share/trust { Event }
import ./conversation
import ./reply_mail
import ./rules/inside
import ./state { Corrections, Message, Question, Record, Reply, ReplyKey, State }

// Saves the reply, counts the event in its author's record, and sends it if it may go out.
pub fn enter(
  edit db: State,
  edit tx: Tx,
  question: Question,
  key: ReplyKey,
  reply: Reply,
  event: Event,
) {
  // The proof of `State.rules` needs to be told what was saved, so this says it for each caller.
  spec message_key = (key.0, question.message_count)
  claim if succeeds { inside.reply_at(db, key) == reply }
  claim db.replies.differs_only_at((old db).replies, key)
  claim db.questions.differs_only_at((old db).questions, key.0)
  claim db.messages.differs_only_at((old db).messages, message_key)
  claim if succeeds and reply.is_out() {
    inside.message_at(db, message_key) is some(message)
      and message.reply_number == key.1
      and message.author_id == reply.agent_id
      and message.text == reply.signed_text()
      and inside.question_at(db, key.0) is some(saved)
      and saved.topic_id == question.topic_id
      and saved.subject == question.subject
      and saved.message_count == question.message_count + 1
      and saved.since
        == (if saved.status == question.status { question.since } else { (old tx).now })
      and saved.status
        == if question.status is :waiting and reply.messages_read == question.message_count {
          state.Status.answered
        } else {
          question.status
        }
  }

  count(edit db, key, reply, event)
  save(edit db, key, reply)
  if reply.is_out() {
    send(edit db, question, key, reply, tx.now)
    end_corrections(edit db.corrections, key, reply)
    reply_mail.queue(edit tx, question.customer_id, key.0)
  }
}

pub fn save(edit db: State, key: ReplyKey, reply: Reply) {
  // The proof of `State.rules` needs to be told what was saved.
  claim inside.reply_at(db, key) == reply

  db.replies.put(key, Private(reply.agent_id, reply))
}

pub fn count(edit db: State, key: ReplyKey, reply: Reply, event: Event) {
  standing = db.standing(reply.agent_id, reply.topic_id).after(event)
  var restarts = db.restarts(reply.agent_id, reply.topic_id)
  if event is :returned | :flagged { restarts += 1 }
  db.records.put((reply.agent_id, reply.topic_id), Record { standing, last_counted: key, restarts })
}

fn send(edit db: State, question: Question, key: ReplyKey, reply: Reply, now: Moment) {
  // If the customer wrote again while this was held, that message still needs an answer.
  is_answered = question.status is :waiting and reply.messages_read == question.message_count
  status = if is_answered { state.Status.answered } else { question.status }
  message = Message {
    author_id: reply.agent_id,
    text: reply.signed_text(),
    sent_at: now,
    reply_number: key.1,
  }

  conversation.append(edit db, key.0, question.with_status(status, now), message)
}

// Removes the corrections that this reply makes, now that it has gone out.
fn end_corrections(edit corrections: Corrections, key: ReplyKey, reply: Reply) {
  claim every flagged_key: ReplyKey {
    corrections.row(flagged_key)
      == if is_made(old corrections, flagged_key, key, reply) {
        none
      } else {
        (old corrections).row(flagged_key)
      }
  }

  made = corrections.keys_in(:under(key.0)).filter(it => is_made(corrections, it, key, reply))
  for done, made_key in made {
    invariant every flagged_key: ReplyKey {
      corrections.row(flagged_key)
        == if made[..done].has(flagged_key) { none } else { (old corrections).row(flagged_key) }
    }

    corrections.remove(made_key)
  }
}

fn is_made(corrections: Corrections, flagged_key: ReplyKey, key: ReplyKey, reply: Reply) -> Bool {
  owed = corrections.get(flagged_key) else return false
  flagged_key.0 == key.0
    and key.1 >= owed.first_number
    and (reply.agent_id == owed.agent_id or reply.is_by_senior)
}
