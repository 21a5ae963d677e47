// A proof that a customer's calls say nothing about drafts. Each function makes a call twice, with
// everything that the desk keeps to itself swapped for anything else at all. A mutation also has to
// save the same rows both times, or a later query could tell. Nothing has to call them.
import calls { Seen }
import server/backend { Tx, User }
import ../share/text_limits { NewSubject, NewWording }
import ./account
import ./conversation { Bookmark }
import ./questions
import ./state { State }
import ./topics

pub fn thread_hides_drafts(edit db: State, other: State, user: User, id: Text) -> ProofOnly<Bool>
    fails nothing {
  claim result

  before = answer(() => questions.thread(user, db, id))
  swap_secrets(edit db, other)
  after = answer(() => questions.thread(user, db, id))
  proof_only(identical(before, after))
}

pub fn list_hides_drafts(edit db: State, other: State, user: User) -> ProofOnly<Bool>
    fails nothing {
  claim result

  before = answer(() => questions.mine(user, db))
  swap_secrets(edit db, other)
  after = answer(() => questions.mine(user, db))
  proof_only(identical(before, after))
}

pub fn profile_and_topics_hide_drafts(edit db: State, other: State, user: User) -> ProofOnly<Bool>
    fails nothing {
  claim result

  before = (answer(() => account.me(user, db)), answer(() => topics.list(user, db)))
  swap_secrets(edit db, other)
  after = (answer(() => account.me(user, db)), answer(() => topics.list(user, db)))
  proof_only(identical(before, after))
}

pub fn following_up_hides_drafts(
  edit db: State,
  edit other: State,
  edit tx: Tx,
  user: User,
  id: Text,
  text: NewWording,
) -> ProofOnly<Bool> fails nothing {
  claim result

  share_all_but_secrets(db, edit other)
  first = answer(() => questions.follow_up(user, edit db, edit tx, id, text))
  second = answer(() => questions.follow_up(user, edit other, edit tx, id, text))
  proof_only(identical(first, second) and differ_only_in_secrets(db, other))
}

pub fn closing_hides_drafts(
  edit db: State,
  edit other: State,
  edit tx: Tx,
  user: User,
  seen: Seen<Bookmark>,
) -> ProofOnly<Bool> fails nothing {
  claim result

  share_all_but_secrets(db, edit other)
  first = answer(() => questions.close(user, edit db, edit tx, seen))
  second = answer(() => questions.close(user, edit other, edit tx, seen))
  proof_only(identical(first, second) and differ_only_in_secrets(db, other))
}

// One transaction never draws the same id twice, so with only one this would compare no saved rows.
pub fn asking_hides_drafts(
  edit db: State,
  edit other: State,
  edit tx: Tx,
  edit other_tx: Tx,
  user: User,
  topic_id: Text,
  subject: NewSubject,
  text: NewWording,
) -> ProofOnly<Bool> fails nothing {
  claim result

  if tx.now != other_tx.now { return proof_only(true) }
  share_all_but_secrets(db, edit other)
  first = answer(() => questions.ask(user, edit db, edit tx, topic_id, subject, text))
  second = answer(() => questions.ask(user, edit other, edit other_tx, topic_id, subject, text))

  // Each run draws its own id at random, and `ask` claims that its result is just that.
  if first is :given(id) and second is :given(other_id) and id != other_id {
    return proof_only(true)
  }

  proof_only(identical(first, second) and differ_only_in_secrets(db, other))
}

fn share_all_but_secrets(db: State, edit other: State) {
  secrets = replace(edit other, copy db)
  swap_secrets(edit other, secrets)
}

// A new table won't compile until it's listed here, as a secret or not.
spec fn differ_only_in_secrets(db: State, other: State) -> Bool {
  State {
    names,
    topics: topic_rows,
    questions: question_rows,
    messages,
    replies: _,
    records: _,
    corrections: _,
    assignees: _,
    signatures,
  } = db

  identical(names.contents(), other.names.contents())
    and identical(topic_rows.contents(), other.topics.contents())
    and identical(question_rows.contents(), other.questions.contents())
    and identical(messages.contents(), other.messages.contents())
    and identical(signatures.contents(), other.signatures.contents())
}

fn swap_secrets(edit db: State, other: State) {
  db.replies = copy other.replies
  db.records = copy other.records
  db.corrections = copy other.corrections
  db.assignees = copy other.assignees
}

// A refusal could give a secret away too.
pub type Answer<T, E> = given(T) | refused(E)

pub fn answer<T, E>(query: fn() -> T fails E) -> Answer<T, E> {
  :given(query() catch refusal { return :refused(refusal) })
}
