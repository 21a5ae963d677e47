// A proof that a customer's screens say nothing about drafts. Each function runs a query, swaps
// everything that the desk keeps to itself for anything else at all, and runs it again. Nothing has
// to call them.
import server/backend { User }
import ./questions
import ./state { State }

pub fn thread_hides_drafts(edit db: State, other: State, user: User, id: Text) -> ProofOnly<Bool>
    fails nothing {
  claim result

  before = answer(() => questions.thread(user, db, id))
  swap_secrets(edit db, other)
  after = answer(() => questions.thread(user, db, id))
  proof_only(identical(before, after))
}

pub fn list_hides_drafts(edit db: State, other: State, user: User) -> ProofOnly<Bool>
    fails nothing {
  claim result

  before = answer(() => questions.mine(user, db))
  swap_secrets(edit db, other)
  after = answer(() => questions.mine(user, db))
  proof_only(identical(before, after))
}

fn swap_secrets(edit db: State, other: State) {
  db.replies = copy other.replies
  db.records = copy other.records
  db.assignees = copy other.assignees
}

// A refusal could give a secret away too.
pub type Answer<T, E> = given(T) | refused(E)

pub fn answer<T, E>(query: fn() -> T fails E) -> Answer<T, E> {
  :given(query() catch refusal { return :refused(refusal) })
}
