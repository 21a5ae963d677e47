// Writing replies.
import calls { Edit, Seen }
import server/backend { Tx, User }
import server/members { Members }
import server/private_rows { Private }
import ../share/text_limits { NewWording, SavedWording, wording_refusal }
import ../share/trust { Route }
import ./access
import ./conversation { Bookmark }
import ./ledger
import ./reviews
import ./rules/answers
import ./rules/drafts
import ./rules/inside
import ./state { database, Reply, ReplyKey, State }

const no_reviewer = "Nobody can review this reply. An admin has to add another senior."

// Sends a reply or holds it, as its author's record says, and takes the question on. The agent
// can't choose which, so the result tells them what became of it.
export mutation submit(
  user: User,
  edit db: State,
  edit tx: Tx,
  seen: Seen<Bookmark>,
  text: NewWording,
) -> Route {
  claim if succeeds { conversation.has_read_all(old db, seen.value) }
  claim if succeeds { answers.nothing_is_newly_overlooked(old db, db) }
  claim if succeeds and inside.question_at(old db, seen.value.question_id)?.status == :closed {
    access.owes_correction(old db, user, seen.value.question_id)
  }

  // The signature is kept apart from what was typed, so that it's only added once.
  spec new_key = (seen.value.question_id, (old db).replies.count_under(seen.value.question_id))
  claim if succeeds { inside.reply_at(db, new_key)?.text == text }

  id = seen.value.question_id
  question = access.desk_question(db, user, id)
  conversation.check_all_read(question, seen)
  if access.is_closed_to(db, user, id, question.status) {
    fail calls.invalid("This question has been closed.")
  }

  if access.has_held_draft(db, user, id) {
    fail calls.invalid("A draft for this question is already waiting for review.")
  }

  access.check_not_taken(db, user, id)
  db.assignees.put(id, user.id)

  route = db.standing(user.id, question.topic_id).route()
  reply = Reply {
    agent_id: user.id,
    topic_id: question.topic_id,
    text,
    messages_read: question.message_count,
    submitted_at: tx.now,
    route,
    outcome: if route is :straight_out { :sent } else { :held },
    restarts: db.restarts(user.id, question.topic_id),
    is_by_senior: access.is_senior(user),
    signature: access.own_signature(db, user),
  }

  if route is :straight_out {
    check_not_faulted(db, user, id, reply)
  } else if not access.has_reviewer(db, tx.members, user.id, question.customer_id) {
    fail calls.invalid(no_reviewer)
  }

  key = (copy id, db.replies.count_under(id))
  if db.replies.has(key) { panic("a question's replies are numbered from 0") }
  ledger.enter(edit db, edit tx, question, key, reply, :submitted)

  // The prover needs this to see that no customer's message is overlooked.
  proof answers.saving_a_reply_overlooks_nothing(old db, db, key)
  route
}

// Refuses wording that was faulted, which means returned or flagged. An agent who has since earned
// trust may still have such a draft in their editor.
fn check_not_faulted(db: State, user: User, question_id: Str, reply: Reply) {
  proved require access.may_handle(db, user, question_id) and reply.agent_id == user.id
  claim succeeds == every key: ReplyKey {
    not (key.0 == question_id and drafts.saw_faulted(db, key, reply, access.is_senior(user)))
  }

  keys = db.replies.all().under(question_id).keys()
  found = keys.first_where(key => repeats_faulted(db, user, key, reply)) else return
  is_flagged = access.read_reply(db, user, found)?.outcome is some(:flagged(_))
  verb: Str = if is_flagged { "flagged" } else { "returned" }
  fail calls.invalid("That wording was {verb}, so change it before you send it.", field: "text")
}

fn repeats_faulted(db: State, user: User, key: ReplyKey, reply: Reply) -> Bool {
  proved require reply.agent_id == user.id
  claim result
    == (access.may_handle(db, user, key.0)
      and drafts.saw_faulted(db, key, reply, access.is_senior(user)))

  earlier = access.read_reply(db, user, key) else return false
  earlier.outcome is :returned(_) | :flagged(_) and reply.repeats(earlier)
}

// Warns if the held draft has no reviewer, or else if the user's next reply would have none. This
// isn't part of `tickets.open`, since a query that takes `db` can't read the accounts.
export query warning(user: User, id: Text) -> Text? {
  if lacks_reviewer(database.state(), database.members(), user, id) { no_reviewer } else { none }
}

fn lacks_reviewer(db: State, accounts: Members, user: User, id: Str) -> Bool {
  question = access.desk_question(db, user, id)
  if access.has_held_draft(db, user, id) {
    draft = access.read_reply(db, user, db.latest_reply_key(id)) else return false
    return not access.has_reviewer(db, accounts, draft.agent_id, question.customer_id)
  }

  not access.is_closed_to(db, user, id, question.status)
    and db.standing(user.id, question.topic_id).route() is not :straight_out
    and not access.has_reviewer(db, accounts, user.id, question.customer_id)
}

// A reworded draft stays held, keeps its place in the queue, and isn't counted again. The Edit is
// of a SavedWording, since it starts from a draft that an earlier build may have saved.
export mutation reword(
  user: User,
  edit db: State,
  seen: Seen<Bookmark>,
  number: Int,
  change: Edit<SavedWording>,
) -> SavedWording {
  claim if succeeds { conversation.has_read_all(old db, seen.value) }

  key = (copy seen.value.question_id, number)
  draft = access.own_reply(db, user, key)
  reviews.check_still_held(db, draft)
  question = access.desk_question(db, user, key.0)
  text =
    NewWording.of(change.over(draft.text)) else fail calls.invalid(wording_refusal, field: "text")
  conversation.check_all_read(question, seen)
  signature = access.own_signature(db, user)
  var rewordings = draft.rewordings
  if text != draft.text or signature != draft.signature { rewordings += 1 }
  db.replies.put(key, Private(user.id, Reply {
    ..draft,
    text,
    signature,
    rewordings,
    messages_read: question.message_count,
  }))

  text
}
