// Where each question belongs in the inbox, and a proof that the folders lose no work. Nothing here
// runs.
import server/backend { User }
import server/private_rows { Private }
import ./access
import ./inbox { Folder, ids_in }
import ./roles { Role }
import ./rules/answers
import ./rules/inside
import ./state { Outcome, Reply, ReplyKey, State }

// This goes by the saved rows alone, and not by the stages or the indexes that the inbox uses.
pub spec fn belongs_in(db: State, user: User, id: Text, folder: Folder) -> Bool {
  question = inside.question_at(db, id) else return false
  if not access.may_handle(db, user, id) { return false }
  is_owed = any key: ReplyKey { key.0 == id and must_correct(db, user, key) }
  if question.status is :closed and not is_owed { return folder is :closed }

  outcome = latest_outcome(db, id)
  is_held = outcome is some(:held)
  is_told = latest_reply(db, id)?.owner == user.id or user.role >= Role.senior.rank()
  needs_reply =
    question.status is :waiting or is_owed or (outcome is some(:returned(_)) and is_told)
  match folder {
    :to_answer => needs_reply and not is_held
    :mine => (needs_reply or is_held) and db.assignees.row(id) == user.id
    :in_review => is_held
    :answered => not needs_reply and not is_held
    :closed => false
  }
}

// A correction is owed for this reply, and the user wrote it or is a senior.
pub spec fn must_correct(db: State, user: User, key: ReplyKey) -> Bool {
  db.corrections.row(key) is some(owed)
    and (owed.agent_id == user.id or user.role >= Role.senior.rank())
}

// A question's replies are numbered from 0.
spec fn latest_reply(db: State, id: Text) -> Private<Reply>? {
  number = db.replies.count_in(:under(id)) - 1
  if 0 <= number <= Int.max_value() { db.replies.row((id, number)) } else { none }
}

pub spec fn latest_outcome(db: State, id: Text) -> Outcome? {
  row = try latest_reply(db, id)
  row.read(private_rows.read_as(row.owner))?.outcome
}

pub proof fn each_question_is_in_one_folder(db: State, user: User, id: Text) {
  spec folders = [
    ids_in(db, user, :to_answer),
    ids_in(db, user, :in_review),
    ids_in(db, user, :answered),
    ids_in(db, user, :closed),
  ]
  claim folders.count(ids => ids.has(id)) == if access.may_handle(db, user, id) { 1 } else { 0 }
}

// Nobody looks for work in Answered.
pub proof fn answered_hides_no_work(db: State, user: User, id: Text) {
  spec outcome = latest_outcome(db, id)
  spec is_mine_to_rewrite = outcome is some(:returned(_)) and latest_reply(db, id)?.owner == user.id
  claim if outcome is some(:held) or is_mine_to_rewrite { not ids_in(db, user, :answered).has(id) }
}

// A customer who is owed a reply is in a folder of work, unless their question was closed. This
// goes by what was said, and not by whether the question is marked as answered.
pub proof fn no_waiting_customer_is_lost(db: State, user: User, id: Text, position: Int) {
  require answers.is_not_overlooked(db, (id, position))  // Every change is proved to keep this.

  spec is_open = inside.question_at(db, id)?.status != :closed
  claim if answers.awaits_a_reply(db, (id, position))
      and is_open
      and access.may_handle(db, user, id) {
    ids_in(db, user, :to_answer).has(id) or ids_in(db, user, :in_review).has(id)
  }
}

pub proof fn no_correction_is_lost(db: State, user: User, key: ReplyKey) {
  claim if must_correct(db, user, key) and access.may_handle(db, user, key.0) {
    ids_in(db, user, :to_answer).has(key.0) or ids_in(db, user, :in_review).has(key.0)
  }
}
