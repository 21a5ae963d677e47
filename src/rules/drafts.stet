// The rules about submitting, rewording and reviewing a reply.
import server/members { Members }
import server/saved_state { Tx }
import ../roles { Role }
import ../state { Reply, ReplyKey, State }
import ./caller
import ./inside { reply_at }

pub fn enforce(before: State, after: State, edit tx: Tx) {
  kept_authors = tx.keeps_rule(
    "only an agent submits a reply, and it stays in their name",
    are_in_their_authors_name(before, after, tx.user_id, caller.is_agent(tx)),
  )
  proved require kept_authors

  kept_order =
    tx.keeps_rule("no reply overtakes a held draft", never_overtake_a_held_draft(before, after))
  proved require kept_order

  kept_wording = tx.keeps_rule(
    "only its author rewords a draft, and only while it stays held",
    change_only_while_held(before, after, tx.user_id),
  )
  proved require kept_wording

  kept_rewordings = tx.keeps_rule(
    "each change to a draft's text or signature is counted",
    count_their_rewordings(before, after),
  )
  proved require kept_rewordings

  kept_signing = tx.keeps_rule(
    "a reply has the signature that its author had when they worded it",
    are_signed_by_their_author(before, after),
  )
  proved require kept_signing

  kept_reviewers = tx.keeps_rule(
    "only another senior reviews a draft",
    are_reviewed_by_another_senior(before, after, tx.user_id, caller.is_senior(tx)),
  )
  proved require kept_reviewers

  // These are proved, and never run.
  if not tx.skips_proof {
    proved require faulted_wording_stays_in(before, after, caller.is_senior(tx))
    proved require start_with_a_reviewer(before, after, tx.members)
  }
}

fn are_in_their_authors_name(before: State, after: State, user_id: Str, is_agent: Bool) -> Bool {
  after.replies.all_changes(before.replies, (key, old_row, new_row) => {
    row = new_row else return false
    if old_row is some(previous) { return row.owner == previous.owner }
    is_agent and row.owner == user_id and reply_at(after, key)?.agent_id == user_id
  })
}

fn never_overtake_a_held_draft(before: State, after: State) -> Bool {
  after.replies.all_changes(before.replies, ((question_id, number), old_row, _) => {
    if old_row is not none { return true }
    count = before.replies.count_under(question_id)
    number == count and reply_at(before, (question_id, count - 1))?.outcome != :held
  })
}

// A reply is faulted if it was returned or flagged.
spec fn faulted_wording_stays_in(before: State, after: State, is_senior: Bool) -> Bool {
  every key: ReplyKey {
    if before.replies.row(key) is none and reply_at(after, key) is some(reply) and reply.is_out() {
      every earlier: ReplyKey {
        not (earlier.0 == key.0 and saw_faulted(before, earlier, reply, is_senior))
      }
    }
  }
}

// An agent can't see a colleague's draft or flag, and refusing
// its words would tell them of it.
pub spec fn saw_faulted(db: State, key: ReplyKey, reply: Reply, is_senior: Bool) -> Bool {
  draft = reply_at(db, key) else return false
  can_see = is_senior or db.replies.row(key)?.owner == reply.agent_id

  // A proof can't tell that comparing never runs out of memory, so one that did counts as a match.
  can_see
    and draft.outcome is :returned(_) | :flagged(_)
    and if reply.repeats(draft) returns is_same { is_same }
}

spec fn start_with_a_reviewer(before: State, after: State, accounts: Members) -> Bool {
  every key: ReplyKey {
    if before.replies.row(key) is none and reply_at(after, key)?.outcome == :held {
      any id: Text { could_review(after, accounts, key, id) }
    }
  }
}

spec fn could_review(db: State, accounts: Members, key: ReplyKey, id: Text) -> Bool {
  member = accounts.get(id) else return false
  member.role >= Role.senior.rank()
    and not member.invited
    and not member.disabled
    and db.replies.row(key)?.owner != id
    and db.questions.row(key.0)?.owner != id
}

// A review or a check can't touch the wording or the signature, and a rewording can't touch the
// outcome.
fn change_only_while_held(before: State, after: State, user_id: Str) -> Bool {
  after.replies.all_changes(before.replies, (key, _, _) => {
    previous = reply_at(before, key) else return true
    reply = reply_at(after, key) else return false
    reviewed = Reply { ..previous, outcome: reply.outcome }
    reworded = Reply {
      ..previous,
      text: reply.text,
      signature: reply.signature,
      messages_read: reply.messages_read,
      rewordings: reply.rewordings,
    }

    match (previous.outcome, reply.outcome) {
      (_, :fine(_) | :flagged(_)) => previous.outcome is :sent and reply == reviewed
      (:held, _) => reply == reviewed or (reply == reworded and reply.agent_id == user_id)
      else => false
    }
  })
}

fn count_their_rewordings(before: State, after: State) -> Bool {
  after.replies.all_changes(before.replies, (key, _, _) => {
    (some(previous), some(reply)) = (reply_at(before, key), reply_at(after, key)) else return true
    is_same = reply.text == previous.text and reply.signature == previous.signature
    previous.rewordings.checked_add(if is_same { 0 } else { 1 }) == reply.rewordings
  })
}

fn are_signed_by_their_author(before: State, after: State) -> Bool {
  after.replies.all_changes(before.replies, (key, _, _) => {
    reply = reply_at(after, key) else return true
    is_decided = reply_at(before, key) is some(previous) and previous.outcome != reply.outcome
    is_decided or reply.signature == before.signatures.get(reply.agent_id)
  })
}

fn are_reviewed_by_another_senior(
  before: State,
  after: State,
  user_id: Str,
  is_senior: Bool,
) -> Bool {
  after.replies.all_changes(before.replies, (key, old_row, _) => {
    if old_row is none { return true }
    reply = reply_at(after, key) else return true
    may_review = is_senior and reply.agent_id != user_id
    match reply.outcome {
      :held | :fine(_) | :flagged(_) => true
      :sent => false
      :passed(review) | :returned(review) => may_review and review.reviewer_id == user_id
    }
  })
}
