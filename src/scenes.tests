// What the scenes share. `play` is in main.tests, and the ways to get a single user are in
// account.tests and people.tests, where Stet's guide has them.
import calls { Edit, Seen }
import tasks
import test_tabs { BrowserTab, css, open_tab, role }
import extra/data_table { Query }
import server/scenarios { Call, Reply, TestClient, stored_rows, wait }
import ../share/text_limits { Comment, NewSubject, NewWording, SavedWording }
import ../share/trust { Route }
import ./account { joined, signed_in }
import ./checks
import ./conversation { Bookmark }
import ./grids { Tile }
import ./inbox { Folder }
import ./people { invited }
import ./questions { Status }
import ./replies
import ./reviews { Reading }
import ./signatures
import ./tickets
import ./topics
import ./triage

// ## The cast

// Cy the customer, Ann the agent and Sam the senior.
pub fn cast() -> (TestClient, TestClient, TestClient) {
  (joined("cy"), invited("ann", :agent).0, invited("sam", :senior).0)
}

// The usual cast, just after Ann has earned her fifth pass in Billing.
pub fn trusted_cast() -> (TestClient, TestClient, TestClient) {
  (cy, ann, sam) = cast()
  earn_passes(cy, ann, sam, 5)
  (cy, ann, sam)
}

// The same, once she has also saved a signature.
pub fn signed_cast(signature: Str = "Ann") -> (TestClient, TestClient, TestClient) {
  (cy, ann, sam) = trusted_cast()
  save_signature(ann, signature)
  (cy, ann, sam)
}

pub fn signature_of(user: TestClient) -> Text { user.send(Server.account.me()).signature }

pub fn save_signature(agent: TestClient, text: Str) {
  _ = agent.send(Server.signatures.save(Edit.of(signature_of(agent), Text(text))))
}

// ## Asking

pub fn topic_id(client: TestClient, name: Str) -> Text {
  listed = client.send(Server.topics.list())
  listed.first_where(topic => topic.details.name == name)?.id else panic("no such topic")
}

// Asks a question, and returns its id.
pub fn asked(
  customer: TestClient,
  topic: Str = "Billing",
  subject: NewSubject = "A charge",
) -> Text {
  customer.send(Server.questions.ask(topic_id(customer, topic), subject, "Can you help?"))
}

pub fn add_messages(customer: TestClient, id: Str, count: Int) {
  for _ in 0..count { customer.send(Server.questions.follow_up(id, "Hello?")) }
}

pub fn having_read(question_id: Str, message_count: Int) -> Seen<Bookmark> {
  Seen.of(Bookmark { question_id, message_count })
}

// The replies that the customer can read.
pub fn replies_seen(customer: TestClient, id: Str) -> List<Text> {
  lines = customer.send(Server.questions.thread(id)).lines
  lines.filter(line => line.is_reply).map(line => line.text)
}

pub fn status_seen(customer: TestClient, id: Str) -> Status {
  customer.send(Server.questions.thread(id)).summary.status
}

// ## Replying

// `messages_read` is how many messages the sender's page shows, and `number` is the reply's number
// on its question. The helpers don't look those up, since a test of a refusal would then be refused
// for looking. Their defaults suit a question's first reply.
pub fn submitted(
  agent: TestClient,
  id: Str,
  text: NewWording = "Of course.",
  messages_read: Int = 1,
) -> Route {
  agent.send(Server.replies.submit(having_read(id, messages_read), text))
}

pub fn reword_draft(
  agent: TestClient,
  id: Str,
  text: SavedWording,
  was: SavedWording = "Of course.",
  number: Int = 0,
  messages_read: Int = 1,
) {
  _ = agent.send(Server.replies.reword(having_read(id, messages_read), number, Edit.of(was, text)))
}

// Returns the id of a new question, whose reply has gone straight out.
pub fn sent_straight(
  customer: TestClient,
  agent: TestClient,
  subject: NewSubject = "A charge",
  text: NewWording = "Of course.",
  topic: Str = "Billing",
) -> Text {
  id = asked(customer, topic, subject)
  expect submitted(agent, id, text) is :straight_out
  id
}

pub fn take_over(agent: TestClient, id: Str) {
  agent.send(Server.triage.take_on(Seen.of(agent.send(Server.tickets.open(id)).placement)))
}

pub fn move_question(senior: TestClient, id: Str, topic: Str) {
  placement = senior.send(Server.tickets.open(id)).placement
  senior.send(Server.triage.move_to(Seen.of(placement), topic_id(senior, topic)))
}

// ## Reviewing

// The draft that's held for this question, as the senior reads it now.
pub fn reading(senior: TestClient, id: Str) -> Seen<Reading> {
  entries = senior.send(Server.reviews.queue())
  Seen.of(entries.first_where(it => it.reading.question_id == id)?.reading else panic("not held"))
}

pub fn pass_draft(senior: TestClient, id: Str, comment: Comment = "") {
  senior.send(Server.reviews.pass(reading(senior, id), comment))
}

pub fn return_draft(senior: TestClient, id: Str, comment: Comment = "Say more.") {
  senior.send(Server.reviews.send_back(reading(senior, id), comment))
}

// Has the agent answer some new questions. Each reply has to be held, and is then passed.
pub fn earn_passes(
  customer: TestClient,
  agent: TestClient,
  senior: TestClient,
  count: Int,
  topic: Str = "Billing",
) {
  for _ in 0..count {
    id = asked(customer, topic)
    expect submitted(agent, id) is :review
    pass_draft(senior, id)
  }
}

// ## Checking

pub fn mark_reply_fine(
  senior: TestClient,
  id: Str,
  comment: Comment = "",
  number: Int = 0,
  messages_read: Int = 2,
) {
  senior.send(Server.checks.mark_fine(having_read(id, messages_read), number, comment))
}

pub fn flag_reply(
  senior: TestClient,
  id: Str,
  comment: Comment = "That's untrue.",
  is_owed: Bool = true,
  number: Int = 0,
  messages_read: Int = 2,
) {
  senior.send(Server.checks.flag(having_read(id, messages_read), number, comment, is_owed))
}

pub fn drop_reply_correction(senior: TestClient, id: Str, number: Int = 0, messages_read: Int = 2) {
  senior.send(Server.checks.drop_correction(having_read(id, messages_read), number))
}

// ## What the desk sees

pub fn billing_tile(agent: TestClient) -> Tile {
  copy agent.send(Server.grids.of_agent(none)).tiles[0]
}

// The folders that the agent finds a question in, each with the question's mark there.
pub fn filed(agent: TestClient, id: Str) -> Text {
  places = Folder.all.filter_map(folder => {
    rows = agent.send(Server.inbox.list(folder, Query { page_size: 100 })).rows
    "{folder.name}: {(try rows.first_where(row => row.id == id)).stage.name}"
  })

  places.join(", ")
}

// Compare two of these to see that nothing was saved.
pub fn desks_rows() -> List<Text> {
  tables: List<Text> = [
    "names", "topics", "questions", "messages", "replies", "records", "corrections", "assignees",
  ]
  tables.flat_map(name => stored_rows(name).map(row => "{row.key} {row.value}"))
}

// ## In a tab

// Opens the folder or list with this title, and reads its rows.
pub fn subjects_in(tab: BrowserTab, title: Str) -> List<Text> {
  tab.click(css("[role=tab]", text: title))
  tab.texts(css(".row-link"))
}

pub const about_a_message = "There's a new message"
pub const about_the_wording = "draft has changed since you opened it"

pub fn is_told(tab: BrowserTab, reason: Str) -> Bool { tab.has_text(role(:alert), reason) }

// They change their password on another device, and the tab asks them to sign in.
pub fn end_session(tab: BrowserTab, name: Str) {
  signed_in(name).send(Server.account.change_password("a-password", "a-password"))
  wait(1m)
  expect tab.is_visible("Sign in")
}

// The boxes that text is typed in.
pub table Box    | label: Str        | button: Str {
  reply          | "Your reply"      | "Send"
  rewording      | "Your draft"      | "Save draft"
  first_message  | "Your question"   | "Send question"
  later_message  | "Add a message"   | "Send"
  subject        | "Subject"         | "Send question"
  new_topic      | "New topic"       | "Add topic"
  edited_topic   | "Name"            | "Save"
  own_name       | "Name"            | "Join"
  invited_name   | "Their name"      | "Invite"
  return_comment | "Private comment" | "Return"
  flag_comment   | "Private comment" | "Flag"
}

// Returns a tab in which the rest of the box's form is filled in.
pub fn open_form(box: Box) -> BrowserTab {
  (cy, ann, sam) = if box is :reply | :flag_comment { trusted_cast() } else { cast() }
  save_signature(ann, "Ann")
  id = asked(cy)
  if box is :rewording | :return_comment | :flag_comment { _ = submitted(ann, id) }
  tab = match box {
    :reply | :rewording => ann.open_tab("/inbox/{id}")
    :first_message | :subject => cy.open_tab("/questions")
    :later_message => cy.open_tab("/questions/{id}")
    :new_topic | :edited_topic => sam.open_tab("/topics")
    :own_name => open_tab("/")
    :invited_name => signed_in("admin").open_tab("/people")
    :return_comment => sam.open_tab("/review/{id}/0")
    :flag_comment => sam.open_tab("/sent/{id}/0")
  }

  match box {
    :rewording => tab.click("Reword")
    :first_message | :subject => {
      tab.click(css(".topic-choices label:nth-of-type(1) input"))
      tab.type("Subject", "A charge")
      tab.type("Your question", "Why?")
    }
    :edited_topic => tab.click("Edit Billing")
    :own_name => {
      tab.click("Create an account")
      tab.type("Email", "di@example.com")
      tab.type("Password", "a-password")
    }
    :invited_name => {
      tab.click("Invite someone")
      tab.type("Their email", "di@example.com")
    }
    else => {}
  }

  tab
}

// ## Races

// How long each caller waits before they send, in milliseconds.
pub type Delay = Int where 0 <= it <= 15

// A scene is too long for `simulate` to try more than a few orders of its tasks. So a race takes
// its delays as the test's parameters, and each set of them is run in another order.
pub fn race(racers: [Call], delays: [Delay]) -> List<Reply> {
  simulate(only: [], () => tasks.map_index(racers.size, i => {
    wait(Duration.from_ms(delays[i]))
    racers[i].send()
  }))
}

// ## Secrets

// two_worlds can't make up the arguments for both of the routes that take an Edit of some text.
pub fn try_to_edit(outsider: TestClient, id: Str) {
  _ = outsider.post_call(Server.signatures.save(Edit.of("", "Mine")))
  _ = outsider.post_call(Server.replies.reword(having_read(id, 1), 0, Edit.of("Go away.", "Yes.")))
}
