// These tests make the changes that a faulty mutation might, and check which rule stops each one.
import server/private_rows { Private }
import ../conversation
import ../roles { Role }
import ../state { Outcome, Question, Record, Reply, Review, rule_broken_by }

const now = Moment.epoch()
const first: ReplyKey = ("q", 0)

fn review_by(reviewer_id: Str, comment: state.Comment = "No.") -> Review {
  Review { reviewer_id, comment, at: now }
}

fn anns_reply(outcome: Outcome) -> Reply {
  Reply {
    agent_id: "ann",
    topic_id: "billing",
    text: "Hello",
    messages_read: 0,
    submitted_at: now,
    route: :straight_out,
    outcome,
  }
}

fn save_first(edit db: State, reply: Reply) { db.replies.put(first, Private("ann", reply)) }

// Cy has asked a question, and Ann has replied.
fn desk(outcome: Outcome = :sent) -> State {
  var db = State {}
  asked = Question { customer_id: "cy", topic_id: "billing", subject: "Hi", since: now }
  conversation.save(edit db, "q", asked)
  save_first(edit db, anns_reply(outcome))
  db
}

fn checking(before: State, reply: Reply, user_id: Str = "sam", role: Role = :senior) -> Text {
  rule_broken_by(before, user_id, role, db => save_first(edit db, reply))
}

test "only a senior who neither wrote a reply nor asked for it checks it, in their own name" {
  (user_id, role) = (each("sam", "ann", "cy"), each(Role.agent, Role.senior))
  outcome = each(Outcome.fine(review_by(user_id)), Outcome.flagged(review_by(user_id)))
  rule = checking(desk(), anns_reply(outcome), user_id, role)
  expect if user_id == "sam" and role is :senior { rule == "" } else { rule.contains("checks it") }
  expect checking(desk(), anns_reply(outcome), "tess").contains("checks it")
}

test "a flag says why" {
  expect checking(desk(), anns_reply(:fine(review_by("sam", "")))) == ""
  expect checking(desk(), anns_reply(:flagged(review_by("sam", " ")))).contains("says why")
}

test "only a reply that went straight out is checked, once, and without changing a word" {
  checked = anns_reply(each(Outcome.fine(review_by("sam")), Outcome.flagged(review_by("sam"))))
  earlier = review_by("tess")
  for outcome in [
    Outcome.held,
    :passed(earlier),
    :returned(earlier),
    :fine(earlier),
    :flagged(earlier),
  ] {
    expect checking(desk(outcome), checked) != ""
  }

  expect checking(desk(checked.outcome), anns_reply(:sent)).contains("rewords")
  expect checking(desk(), Reply { ..checked, text: "Goodbye" }).contains("rewords")
}
