// A proof that a customer can't reach anyone else's questions, or tell that they exist. Each
// function makes a call twice: with the saved rows, and with any others in which there's no such
// question. Nothing has to call them.
import calls { Edit, Seen }
import extra/data_table { Query }
import server/backend { Tx, User }
import ../share/text_limits { Comment, NewWording, SavedWording }
import ./checks
import ./conversation { Bookmark }
import ./grids
import ./inbox { Folder }
import ./questions
import ./replies
import ./reviews { Reading }
import ./roles { Role }
import ./secrecy { answer }
import ./sent_alone
import ./signatures
import ./state { CheckStatus, State }
import ./tickets
import ./triage { Placement }

// Every customer's export that names a question. Add a case for each new one.
pub type QuestionCall =
  | thread(id: Text)
  | follow_up(id: Text, text: NewWording)
  | close(Seen<Bookmark>)

pub fn strangers_are_refused(
  edit db: State,
  edit other: State,
  edit tx: Tx,
  user: User,
  call: QuestionCall,
) -> ProofOnly<Bool> fails nothing {
  claim result

  id = match call {
    :thread(id) | :follow_up(id, _) => id
    :close(seen) => seen.value.question_id
  }

  if db.questions.get(id)?.owner == user.id { return proof_only(true) }
  if other.questions.has(id) { return proof_only(true) }
  real = answer(() => call_as_customer(edit db, edit tx, user, call))
  imagined = answer(() => call_as_customer(edit other, edit tx, user, call))
  proof_only(real is :refused(_) and identical(real, imagined))
}

fn call_as_customer(edit db: State, edit tx: Tx, user: User, call: QuestionCall) {
  match call {
    :thread(id) => _ = questions.thread(user, db, id)
    :follow_up(id, text) => questions.follow_up(user, edit db, edit tx, id, text)
    :close(seen) => questions.close(user, edit db, edit tx, seen)
  }
}

// This and CheckCall have every export of the desk's that reads or changes a question or a
// signature. Add a case for each new one. They're apart because one proof can't follow so many
// calls.
pub type DeskCall =
  | counts
  | list(Folder, Query)
  | open(id: Text)
  | queue
  | grid(agent_id: Text?)
  | submit(Seen<Bookmark>, NewWording)
  | warning(id: Text)
  | reword(Seen<Bookmark>, Int, Edit<SavedWording>)
  | pass(Seen<Reading>, Comment)
  | send_back(Seen<Reading>, Comment)
  | take_on(Seen<Placement>)
  | hand_back(id: Text)
  | move_to(Seen<Placement>, Text)
  | close(Seen<Bookmark>)
  | save_signature(Edit<Text>)

pub fn the_desk_refuses_customers(
  edit db: State,
  edit other: State,
  edit tx: Tx,
  user: User,
  call: DeskCall,
) -> ProofOnly<Bool> fails nothing {
  claim result

  if user.role >= Role.agent.rank() { return proof_only(true) }
  real = answer(() => call_desk(edit db, edit tx, user, call))
  imagined = answer(() => call_desk(edit other, edit tx, user, call))
  proof_only(real is :refused(_) and identical(real, imagined))
}

fn call_desk(edit db: State, edit tx: Tx, user: User, call: DeskCall) {
  match call {
    :counts => _ = inbox.counts(user, db)
    :list(folder, query) => _ = inbox.list(user, db, folder, query)
    :open(id) => _ = tickets.open(user, db, id)
    :queue => _ = reviews.queue(user, db)
    :grid(agent_id) => _ = grids.of_agent(user, db, agent_id)
    :submit(seen, text) => _ = replies.submit(user, edit db, edit tx, seen, text)
    :warning(id) => _ = replies.warning(user, id)
    :reword(seen, number, change) => _ = replies.reword(user, edit db, seen, number, change)
    :pass(seen, comment) => reviews.pass(user, edit db, edit tx, seen, comment)
    :send_back(seen, comment) => reviews.send_back(user, edit db, edit tx, seen, comment)
    :take_on(seen) => triage.take_on(user, edit db, seen)
    :hand_back(id) => triage.hand_back(user, edit db, id)
    :move_to(seen, topic_id) => triage.move_to(user, edit db, seen, topic_id)
    :close(seen) => triage.close(user, edit db, edit tx, seen)
    :save_signature(change) => _ = signatures.save(user, edit db, change)
  }
}

pub type CheckCall =
  | list(CheckStatus, Query)
  | agents
  | mark_fine(Seen<Bookmark>, Int, Comment)
  | flag(Seen<Bookmark>, Int, Comment, Bool)
  | drop_correction(Seen<Bookmark>, Int)

// This goes for agents as well as customers.
pub fn checks_refuse_all_but_seniors(
  edit db: State,
  edit other: State,
  edit tx: Tx,
  user: User,
  call: CheckCall,
) -> ProofOnly<Bool> fails nothing {
  claim result

  if user.role >= Role.senior.rank() { return proof_only(true) }
  real = answer(() => call_checks(edit db, edit tx, user, call))
  imagined = answer(() => call_checks(edit other, edit tx, user, call))
  proof_only(real is :refused(_) and identical(real, imagined))
}

fn call_checks(edit db: State, edit tx: Tx, user: User, call: CheckCall) {
  match call {
    :list(status, query) => _ = sent_alone.list(user, db, status, query)
    :agents => _ = sent_alone.agents(user, db)
    :mark_fine(seen, number, comment) =>
      checks.mark_fine(user, edit db, edit tx, seen, number, comment)
    :flag(seen, number, comment, is_owed) =>
      checks.flag(user, edit db, edit tx, seen, number, comment, is_owed)
    :drop_correction(seen, number) => checks.drop_correction(user, edit db, seen, number)
  }
}
