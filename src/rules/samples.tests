// What the tests of the rules share. Those make the changes that a faulty mutation might, and check
// which rule stops each one. The mutations never break a rule, so nothing else would notice if one
// were weakened or removed.
import server/saved_state
import ../../share/text_limits { Comment }
import ../../share/trust { Event }
import ../ledger
import ../roles { Role }
import ../state { Outcome, Question, Reply, ReplyKey, Review, State }

pub const now = Moment.epoch()

// Returns the name of the first rule that the edit breaks, or "".
pub fn rule_broken_by(before: State, user_id: Str, role: Role, make_edit: fn(edit State)) -> Text {
  var after = copy before, tx = saved_state.fake_tx(user_id, now, role.rank())
  make_edit(edit after)
  saved_state.run_rules(before, after, edit tx)
  if tx.broken_rule is some(rule) { "{rule.text()}" } else { "" }
}

pub const cys_question = Question {
  customer_id: "cy",
  topic_id: "billing",
  subject: "Hi",
  since: now,
}

// Ann submitted this as a beginner, before Cy's question had any message.
pub const anns_draft = Reply {
  agent_id: "ann",
  topic_id: "billing",
  text: "Hello",
  messages_read: 0,
  submitted_at: now,
  route: :review,
  outcome: :held,
  restarts: 0,
}

// This went straight out, before the desk counted restarts.
pub fn anns_reply(outcome: Outcome) -> Reply {
  Reply { ..anns_draft, route: :straight_out, outcome, restarts: none }
}

pub fn review_by(reviewer_id: Str, comment: Comment = "No.") -> Review {
  Review { reviewer_id, comment, at: now }
}

// Saves a reply as a mutation would, but with none of its refusals.
pub fn enter(
  edit db: State,
  key: ReplyKey,
  reply: Reply,
  event: Event,
  question: Question = cys_question,
) {
  var tx = saved_state.fake_tx("", now)
  ledger.enter(edit db, edit tx, question, key, reply, event)
}
