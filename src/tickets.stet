// A ticket is a question as the desk sees it, with the drafts and comments that the user may read.
import server/backend { User }
import ../share/text_limits { SavedWording }
import ../share/trust { Route, Standing }
import ./access
import ./account
import ./conversation { Bookmark, Line }
import ./inbox
import ./reviews { Reading }
import ./state { Question, Reply, ReplyKey, State }
import ./triage { Placement }
import ./verdicts { Verdict }

pub data Ticket {
  summary: inbox.Row,
  placement: Placement,
  my_id: Text,
  is_mine: Bool,
  is_closed: Bool,  // for its customer, even if a correction is owed
  my_standing: Standing,
  my_signature: Text?,
  may_triage: Bool,
  entries: List<Entry>,
  bookmark: Bookmark,
  held: HeldDraft?,
  text_to_rewrite: Text?,
}

// A message, with the review that passed it or its check, and the answers to it that were returned.
pub data Entry {
  line: Line,
  is_from_me: Bool,
  verdict: Verdict?,
  sent: SentReply?,
  returned: List<ReturnedDraft>,
}

// What its author and the seniors know of a reply that went straight out.
pub data SentReply {
  number: Int,
  topic: Text,
  may_check: Bool,  // or drop its correction
  would_flag_end_trust: Bool,
  is_correction_owed: Bool,
}

pub data ReturnedDraft {
  key number: Int,
  agent: Text,
  text: Text,
  submitted_at: Moment,
  verdict: Verdict,
}

pub data HeldDraft {
  reading: Reading,
  typed: SavedWording,  // without its signature
  agent: Text,
  topic: Text,
  standing: Standing,
  route: Route,
  submitted_at: Moment,
  returned_text: Text?,  // what this is a rewrite of
  may_review: Bool,
}

export query open(user: User, db: State, id: Text) -> Ticket {
  question = access.desk_question(db, user, id)
  latest = access.read_reply(db, user, db.latest_reply_key(id))
  Ticket {
    summary: inbox.Row(db, user, id, question),
    placement: Placement(db, id, question),
    my_id: user.id,
    is_mine: db.assignees.get(id) == user.id,
    is_closed: question.status is :closed,
    my_standing: db.standing(user.id, question.topic_id),
    my_signature: access.own_signature(db, user),
    may_triage: access.is_senior(user),
    entries: entries(db, user, id),
    bookmark: Bookmark { question_id: id, message_count: question.message_count },
    held: held_draft(db, user, id, question),
    text_to_rewrite: returned_to(user.id, latest)?.text,
  }
}

// It's the reviewer who adds a passed draft to the conversation, and not its author.
fn was_sent_by(user_id: Str, reply: Reply) -> Bool {
  match reply.outcome {
    :sent | :fine(_) | :flagged(_) => reply.agent_id == user_id
    :passed(review) => review.reviewer_id == user_id
    :held | :returned(_) => false
  }
}

fn entries(db: State, user: User, id: Str) -> List<Entry> {
  replies = access.replies(db, user, id)
  access.messages(db, user, id).map(((position, message)) => {
    source = replies.first_where(((number, _)) => message.reply_number == number)
    answers = replies.filter(((_, reply)) => reply.messages_read == position + 1)
    Entry {
      line: Line(db, position, message),
      is_from_me: source is some((_, reply)) and was_sent_by(user.id, reply),
      verdict: if source is some((_, reply)) { verdicts.verdict_on(db, reply) } else { none },
      sent: if source is some((number, reply)) {
        sent_reply(db, user, (id, number), reply)
      } else {
        none
      },
      returned: answers.filter_map(((number, reply)) => returned_draft(db, number, reply)),
    }
  })
}

fn sent_reply(db: State, user: User, key: ReplyKey, reply: Reply) -> SentReply? {
  if reply.route is not :straight_out { return none }
  SentReply {
    number: key.1,
    topic: access.topic(db, reply.topic_id).name,
    may_check: access.may_judge(db, user, key),
    would_flag_end_trust: db.is_trusted_since(reply),
    is_correction_owed: db.corrections.has(key),
  }
}

fn returned_draft(db: State, number: Int, reply: Reply) -> ReturnedDraft? {
  verdict = try verdicts.verdict_on(db, reply)
  if verdict.kind is not :returned { return none }
  agent = account.name_of(db, reply.agent_id)
  ReturnedDraft {
    number,
    agent,
    text: reply.signed_text(),
    submitted_at: reply.submitted_at,
    verdict,
  }
}

fn held_draft(db: State, user: User, id: Str, question: Question) -> HeldDraft? {
  key = db.latest_reply_key(id)
  draft = try access.read_reply(db, user, key)
  if draft.outcome is not :held { return none }
  earlier = returned_to(draft.agent_id, access.read_reply(db, user, (id, key.1 - 1)))
  HeldDraft {
    reading: Reading(key, question, draft),
    typed: draft.text,
    agent: account.name_of(db, draft.agent_id),
    topic: access.topic(db, draft.topic_id).name,
    standing: db.standing(draft.agent_id, draft.topic_id),
    route: draft.route,
    submitted_at: draft.submitted_at,
    returned_text: earlier?.signed_text(),
    may_review: access.may_judge(db, user, key),
  }
}

fn returned_to(agent_id: Str, reply: Reply?) -> Reply? {
  draft = try reply
  if draft.agent_id == agent_id and draft.outcome is :returned(_) { draft } else { none }
}
