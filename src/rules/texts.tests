// These tests make the changes that a faulty mutation might, and check which rule stops each one.
import server/private_rows { Private }
import server/saved_state
import ../conversation
import ../ledger
import ../state { Message, Outcome, Question, Reply, Review, Topic, rule_broken_by }

const now = Moment.epoch()

type Place =
  | name
  | topic
  | subject
  | message
  | reply
  | signature
  | passed
  | returned
  | fine
  | flagged

fn question(subject: state.Subject = "Hi") -> Question {
  Question { customer_id: "cy", topic_id: "billing", subject, since: now }
}

fn anns_reply(outcome: Outcome, text: state.Wording = "Hello") -> Reply {
  Reply {
    agent_id: "ann",
    topic_id: "billing",
    text,
    messages_read: 0,
    submitted_at: now,
    route: :review,
    outcome,
    restarts: 0,
    is_by_senior: true,
  }
}

test "wherever new text is saved, it has something that can be seen" {
  (place, is_seen) = (each(Place.all), each(false, true))
  text: state.TopicName = if is_seen { "\u{200e}a" } else { "\u{200e} \u{ad}" }
  review = Review { reviewer_id: "sam", comment: text, at: now }
  var before = State {}, tx = saved_state.fake_tx("", now)
  conversation.save(edit before, "q", question())
  if place is :passed | :returned | :fine | :flagged {
    outcome = if place is :passed | :returned { Outcome.held } else { Outcome.sent }
    before.replies.put(("q", 0), Private("ann", anns_reply(outcome)))
  }

  user_id: Str = match place {
    :subject | :message => "cy"
    :reply => "ann"
    else => "sam"
  }

  rule = rule_broken_by(before, user_id, :senior, db => match place {
    :name => db.names.put("sam", text)
    :topic => db.topics.put("new", Topic { name: text, hint: "" })
    :subject => conversation.save(edit db, "new", question(text))
    :message =>
      conversation.append(edit db, "q", question(), Message { author_id: "cy", text, sent_at: now })
    :reply =>
      ledger.enter(edit db, edit tx, question(), ("q", 0), anns_reply(:held, text), :submitted)
    :signature => db.signatures.put("sam", text)
    :passed =>
      ledger.enter(edit db, edit tx, question(), ("q", 0), anns_reply(:passed(review)), :passed)
    :returned =>
      ledger.enter(edit db, edit tx, question(), ("q", 0), anns_reply(:returned(review)), :returned)
    :fine => db.replies.put(("q", 0), Private("ann", anns_reply(:fine(review))))
    :flagged => db.replies.put(("q", 0), Private("ann", anns_reply(:flagged(review))))
  })

  expect if is_seen { rule == "" } else { rule.contains("can be seen") }
}
