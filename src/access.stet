// Who may see and do what. Queries and mutations get their rows from these functions, and don't
// test the user themselves.
import calls
import server/backend { User }
import server/members { Member, Members }
import server/private_rows { Private }
import ../share/text_limits { Signature }
import ./account
import ./filing
import ./roles { Role }
import ./state { CheckStatus, Message, Question, Reply, ReplyKey, State, Status, Topic }

// Each role includes the ones below it, so a senior is an agent too.
pub fn is_agent(user: User) -> Bool { user.role >= Role.agent.rank() }
pub fn is_senior(user: User) -> Bool { user.role >= Role.senior.rank() }

pub fn check_agent(user: User) {
  if not is_agent(user) {
    fail calls.forbidden("That's only for the help desk's agents.")
  }
}

pub fn check_senior(user: User) {
  if not is_senior(user) { fail calls.forbidden("That's only for senior agents.") }
}

// ## Topics

// Everyone who is signed in may see the topics. They come by id, which is oldest first.
pub fn topics(db: State, _user: User) -> List<(Text, Topic)> { db.topics.all().to_list() }

pub fn topic(db: State, id: Str) -> Topic {
  db.topics.get(id) else fail calls.not_found("There's no such topic.")
}

pub fn check_topic_is_open(db: State, id: Str) {
  if topic(db, id).is_retired {
    fail calls.invalid("That topic has been retired. Choose another.")
  }
}

// ## Conversations

// A question and its messages are for their customer, and for the desk. These two aren't one
// generic function, since that could open a draft as well.
pub fn read_question(user: User, row: Private<Question>) -> read Question? {
  from row

  claim (result is not none) == (row.owner == user.id or user.role >= Role.agent.rank())

  row.read(private_rows.read_as(if is_agent(user) { row.owner } else { user.id }))
}

pub fn read_message(user: User, row: Private<Message>) -> read Message? {
  from row

  claim (result is not none) == (row.owner == user.id or user.role >= Role.agent.rank())

  row.read(private_rows.read_as(if is_agent(user) { row.owner } else { user.id }))
}

const no_such_question = "We couldn't find that question."

pub fn own_question(db: State, user: User, id: Str) -> Question {
  row = db.questions.get(id) else fail calls.not_found(no_such_question)
  if row.owner != user.id { fail calls.not_found(no_such_question) }
  open_question(user, row)
}

// An agent who asks a question is its customer, and gets no closer to it than any other.
pub fn desk_question(db: State, user: User, id: Str) -> Question {
  check_agent(user)
  row = db.questions.get(id) else fail calls.not_found(no_such_question)
  if row.owner == user.id {
    fail calls.forbidden("Someone else has to handle your own question.")
  }

  open_question(user, row)
}

pub fn check_not_taken(db: State, user: User, question_id: Str) {
  if db.assignees.get(question_id) is some(agent_id) and agent_id != user.id {
    name = account.name_of(db, agent_id)
    fail calls.invalid("{name} is working on this question. Take it over first.")
  }
}

fn open_question(user: User, row: Private<Question>) -> Question {
  question = read_question(user, row) else fail calls.not_found(no_such_question)
  if question.customer_id != row.owner { panic("a question is saved under its customer") }
  question
}

// Each comes with its position.
pub fn messages(db: State, user: User, question_id: Str) -> List<(Int, Message)> {
  rows = db.messages.all().under(question_id).to_list()
  rows.filter_map(((key, row)) => (key.1, copy try read_message(user, row)))
}

// ## Drafts

pub fn may_handle(db: State, user: User, question_id: Str) -> Bool {
  claim result
    == (user.role >= Role.agent.rank()
      and db.questions.row(question_id) is some(asked)
      and asked.owner != user.id)

  is_agent(user) and db.questions.get(question_id) is some(row) and row.owner != user.id
}

// Any agent may know that there's a draft in the way, even if they may not read it.
pub fn has_held_draft(db: State, user: User, question_id: Str) -> Bool {
  claim if result { may_handle(db, user, question_id) }

  if not may_handle(db, user, question_id) { return false }
  row = db.replies.get(db.latest_reply_key(question_id)) else return false
  row.read(private_rows.read_as(row.owner))?.outcome == :held
}

// A reply and its review are for their author and the seniors, and never for the customer.
pub fn read_reply(db: State, user: User, key: ReplyKey) -> Reply? {
  claim (result is not none)
    == (may_handle(db, user, key.0)
      and db.replies.row(key) is some(saved)
      and (saved.owner == user.id or user.role >= Role.senior.rank()))

  if not may_handle(db, user, key.0) { return none }
  row = try db.replies.get(key)
  copy try row.read(private_rows.read_as(if is_senior(user) { row.owner } else { user.id }))
}

pub fn reply(db: State, user: User, key: ReplyKey) -> Reply {
  found = read_reply(db, user, key) else fail calls.not_found("We couldn't find that draft.")
  if db.replies.get(key)?.owner != found.agent_id { panic("a reply is saved under its author") }
  found
}

// The replies to a question that the user may read. Each comes with its number.
pub fn replies(db: State, user: User, question_id: Str) -> List<(Int, Reply)> {
  keys = db.replies.all().under(question_id).keys()
  keys.filter_map(key => (key.1, try read_reply(db, user, key)))
}

pub fn own_reply(db: State, user: User, key: ReplyKey) -> Reply {
  check_agent(user)
  found = reply(db, user, key)
  if found.agent_id != user.id { fail calls.forbidden("Only its author can reword a draft.") }
  found
}

// A senior judges a reply by reviewing it if it's held, or checking it if it went straight out.
pub table Judgment | on_own_reply: Str {
  review           | "Another senior has to review your draft."
  check            | "Another senior has to check your reply."
}

pub fn reply_to_judge(db: State, user: User, key: ReplyKey, judgment: Judgment) -> Reply {
  check_senior(user)
  found = reply(db, user, key)
  if found.agent_id == user.id { fail calls.forbidden(judgment.on_own_reply) }
  found
}

pub fn may_judge(db: State, user: User, key: ReplyKey) -> Bool {
  is_senior(user) and read_reply(db, user, key) is some(found) and found.agent_id != user.id
}

// The keys of the replies that went straight out, latest first, apart from the user's own and those
// on their questions. `is_wanted` is given each one's agent and topic.
pub fn sent_alone_keys(
  db: State,
  user: User,
  status: CheckStatus,
  is_wanted: fn(Text, Text) -> Bool,
) -> List<ReplyKey> {
  check_senior(user)
  own_ids = Set.of(db.questions.all_with_key(it => it.customer, user.id).keys())
  var keys = List<ReplyKey>()
  for row in db.replies.all_by(it => it.sent_at).under(status.name).reversed() {
    (_, _, agent_id, topic_id) = row.walk_key()
    if agent_id == user.id or not is_wanted(agent_id, topic_id) { continue }
    key = row.key()
    if not own_ids.has(key.0) { keys.push(key) }
  }

  keys
}

// The keys of the held drafts that the user may review, oldest first.
pub fn reviewable_keys(db: State, user: User) -> List<ReplyKey> {
  db.replies.all_by(it => it.held_since).keys().filter(key => may_judge(db, user, key))
}

// Whether anyone could review a draft by this author, on a question of this customer's.
pub fn has_reviewer(db: State, accounts: Members, author_id: Str, customer_id: Str) -> Bool {
  claim if result {
    any id: Text {
      id != author_id
        and id != customer_id
        and accounts.get(id) is some(member)
        and is_active_senior(member)
    }
  }

  // Every account has a name. Listing the accounts would copy them all, but this usually stops at
  // the first, who is an admin.
  for row in db.names.all() {
    id = row.key()
    if id != author_id and id != customer_id and accounts.get(id) is some(member) {
      if is_active_senior(member) { return true }
    }
  }

  false
}

fn is_active_senior(member: Member) -> Bool {
  member.role >= Role.senior.rank() and not member.invited and not member.disabled
}

// ## Corrections

// Whether the user has to know that a correction is owed on this question. Other agents aren't
// told.
pub fn owes_correction(db: State, user: User, question_id: Str) -> Bool {
  claim result
    == (may_handle(db, user, question_id)
      and any key: ReplyKey { key.0 == question_id and filing.must_correct(db, user, key) })

  owed = db.corrections.all().under(question_id).values()
  owed.any(it => it.agent_id == user.id or is_senior(user)) and may_handle(db, user, question_id)
}

// A closed question takes a reply only from someone who could correct it.
pub fn is_closed_to(db: State, user: User, question_id: Str, status: Status) -> Bool {
  status is :closed and not owes_correction(db, user, question_id)
}

// ## Signatures

// A customer has none, even if they saved one while they worked at the desk.
pub fn own_signature(db: State, user: User) -> Signature? {
  if is_agent(user) { db.signatures.get(user.id) } else { none }
}

// ## Records

pub fn check_may_see_grid(db: State, user: User, agent_id: Str) {
  spec least_role = if agent_id == user.id { Role.agent } else { Role.senior }
  claim succeeds == (user.role >= least_role.rank() and db.names.row(agent_id) is not none)

  if agent_id == user.id { check_agent(user) } else { check_senior(user) }
  if not db.names.has(agent_id) { fail calls.not_found("We couldn't find that agent.") }
}
