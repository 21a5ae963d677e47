// What the tests of the rules share. Those make the changes that a faulty mutation might, and check
// which rule stops each one. The mutations never break a rule, so nothing else would notice if one
// were weakened or removed.
import server/private_rows { Private }
import server/saved_state
import ../../share/text_limits { Comment }
import ../../share/trust { Event }
import ../conversation
import ../ledger
import ../roles { Role }
import ../state { Correction, Outcome, Question, Reply, ReplyKey, Review, State }

pub const now = Moment.epoch()

// Returns the name of the first rule that the edit breaks, or "".
pub fn rule_broken_by(before: State, user_id: Str, role: Role, make_edit: fn(edit State)) -> Text {
  var after = copy before, tx = saved_state.fake_tx(user_id, now, role.rank())
  make_edit(edit after)
  saved_state.run_rules(before, after, edit tx)
  if tx.broken_rule is some(rule) { "{rule.text()}" } else { "" }
}

pub const cys_question = Question {
  customer_id: "cy",
  topic_id: "billing",
  subject: "Hi",
  since: now,
}

// Ann submitted this as a beginner, before Cy's question had any message.
pub const anns_draft = Reply {
  agent_id: "ann",
  topic_id: "billing",
  text: "Hello",
  messages_read: 0,
  submitted_at: now,
  route: :review,
  outcome: :held,
  restarts: 0,
}

// This went straight out, before the desk counted restarts.
pub fn anns_reply(outcome: Outcome) -> Reply {
  Reply { ..anns_draft, route: :straight_out, outcome, restarts: none }
}

pub fn review_by(reviewer_id: Str, comment: Comment = "No.") -> Review {
  Review { reviewer_id, comment, at: now }
}

// Saves a reply as a mutation would, but with none of its refusals.
pub fn enter(
  edit db: State,
  key: ReplyKey,
  reply: Reply,
  event: Event,
  question: Question = cys_question,
) {
  var tx = saved_state.fake_tx("", now)
  ledger.enter(edit db, edit tx, question, key, reply, event)
}

// ## Changes beside a held draft

pub fn passed_by(reviewer_id: Str) -> Reply {
  Reply { ..anns_draft, outcome: :passed(review_by(reviewer_id, "")) }
}

// Cy has asked the questions "new" and "held", and Ann has a draft waiting on the second. Returns
// the name of the first rule that the edit breaks, or "".
pub fn beside_a_draft(user_id: Str, role: Role, make_edit: fn(edit State)) -> Text {
  var before = State {}
  for id in ["new", "held"] { before.questions.insert(id, Private("cy", cys_question)) }
  enter(edit before, ("held", 0), anns_draft, :submitted)
  rule_broken_by(before, user_id, role, make_edit)
}

pub fn submitting(reply: Reply, user_id: Str = "ann", role: Role = :agent) -> Text {
  beside_a_draft(user_id, role, db => enter(edit db, ("new", 0), reply, :submitted))
}

pub fn reviewing(
  reply: Reply,
  event: Event = :passed,
  user_id: Str = "sam",
  role: Role = :senior,
) -> Text {
  beside_a_draft(user_id, role, db => enter(edit db, ("held", 0), reply, event))
}

// ## Changes to a reply that went straight out

pub const first_reply: ReplyKey = ("q", 0)

pub fn save_first(edit db: State, reply: Reply) {
  db.replies.put(first_reply, Private("ann", reply))
}

// Cy has asked a question, and Ann has replied.
pub fn desk_with_a_reply(outcome: Outcome = :sent) -> State {
  var db = State {}
  conversation.save(edit db, "q", cys_question)
  save_first(edit db, anns_reply(outcome))
  db
}

pub fn checking(before: State, reply: Reply, user_id: Str = "sam", role: Role = :senior) -> Text {
  rule_broken_by(before, user_id, role, db => save_first(edit db, reply))
}

pub const anns_correction = Correction { agent_id: "ann", first_number: 1 }
