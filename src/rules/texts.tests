import server/private_rows { Private }
import ../../share/text_limits { TopicName }
import ../conversation
import ../state { Message, Outcome, Question, Reply, Topic }
import ./samples { anns_draft, cys_question, enter, now, review_by, rule_broken_by }

type Place =
  | name
  | topic
  | subject
  | message
  | reply
  | signature
  | passed
  | returned
  | fine
  | flagged

// Every change below is made by a senior, so Ann is one too.
fn draft(outcome: Outcome) -> Reply { Reply { ..anns_draft, outcome, is_by_senior: true } }

test "wherever new text is saved, it has something that can be seen" {
  (place, is_seen) = (each(Place.all), each(false, true))
  text: TopicName = if is_seen { "\u{200e}a" } else { "\u{200e} \u{ad}" }
  review = review_by("sam", text)
  var before = State {}
  conversation.save(edit before, "q", cys_question)
  if place is :passed | :returned | :fine | :flagged {
    outcome = if place is :passed | :returned { Outcome.held } else { Outcome.sent }
    before.replies.put(("q", 0), Private("ann", draft(outcome)))
  }

  user_id: Str = match place {
    :subject | :message => "cy"
    :reply => "ann"
    else => "sam"
  }

  rule = rule_broken_by(before, user_id, :senior, db => match place {
    :name => db.names.put("sam", text)
    :topic => db.topics.put("new", Topic { name: text, hint: "" })
    :subject => conversation.save(edit db, "new", Question { ..cys_question, subject: text })
    :message => conversation.append(edit db, "q", cys_question, Message {
      author_id: "cy",
      text,
      sent_at: now,
    })
    :reply => enter(edit db, ("q", 0), Reply { ..draft(:held), text }, :submitted)
    :signature => db.signatures.put("sam", text)
    :passed => enter(edit db, ("q", 0), draft(:passed(review)), :passed)
    :returned => enter(edit db, ("q", 0), draft(:returned(review)), :returned)
    :fine => db.replies.put(("q", 0), Private("ann", draft(:fine(review))))
    :flagged => db.replies.put(("q", 0), Private("ann", draft(:flagged(review))))
  })

  expect if is_seen { rule == "" } else { rule.contains("can be seen") }
}
