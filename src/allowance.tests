import test_tabs { css }
import server/scenarios { TestClient, checkpoint, kill, move_clock, start }
import ./account { joined }
import ./main { play }
import ./people { invited }
import ./questions
import ./roles { Role }
import ./scenes {
  Delay, add_messages, asked, cast, having_read, pass_draft, race, status_seen, submitted, topic_id,
}

fn set_clock(to: Moment) { move_clock(to - Moment.from_ms(checkpoint().at)) }

fn message_count(customer: TestClient, id: Str) -> Int {
  customer.send(Server.questions.thread(id)).lines.size
}

// Asks a question at nine, and writes 49 more messages at ten. It's then eleven. Returns that
// question, and when it was asked.
fn use_up_the_day(customer: TestClient) -> (Text, Moment) {
  id = asked(customer)
  nine = customer.send(Server.questions.thread(id)).lines[0].sent_at
  set_clock(nine + 1h)
  for _ in 0..18 { _ = asked(customer) }
  add_messages(customer, asked(customer), 30)
  set_clock(nine + 2h)
  (id, nine)
}

const wait_22_hours = "You've reached the limit of 50 messages in 24 hours. Try again in 22 hours."

test "a customer who has used up the day is told how long to wait, and keeps their text"
    with scenarios, test_tabs {
  set_time_limit(2m)
  play(() => {
    (cy, ann, sam) = cast()
    (id, _) = use_up_the_day(cy)
    tab = cy.open_tab("/questions")
    tab.click(css(".topic-choices label:nth-of-type(1) input"))
    tab.type("Subject", "One more")
    tab.type("Your question", "Is anyone there?")
    tab.click("Send question")
    expect tab.is_visible(wait_22_hours) and tab.count(css("li a")) == 20
    expect tab.value("Subject") == "One more" and tab.value("Your question") == "Is anyone there?"

    tab.visit("/questions/{id}")
    tab.type("Add a message", "Please?")
    tab.click("Send")
    expect tab.is_visible(wait_22_hours) and tab.value("Add a message") == "Please?"
    expect tab.texts(css(".wording")) == ["Can you help?"]

    tab.click("This is solved")
    expect status_seen(cy, id) is :closed
    other_id = copy cy.send(Server.questions.mine())[1].id
    _ = submitted(ann, other_id)
    pass_draft(sam, other_id)
    expect status_seen(cy, other_id) is :answered and status_seen(cy, id) is :closed
    _ = asked(joined("di"))
  })
}

test "the allowance outlasts a restart, and comes back a message at a time" (delays: [Delay; 2])
    with scenarios {
  set_time_limit(5m)
  play(() => {
    cy = joined("cy")
    (id, nine) = use_up_the_day(cy)
    cy.send(Server.questions.close(having_read(id, 1)))
    kill()
    start([])
    set_clock(nine + 24h - 1m)
    expect add_messages(cy, id, 1) fails e and e.message.ends_with("Try again in 1 minute.")
    expect status_seen(cy, id) is :closed and message_count(cy, id) == 1

    set_clock(nine + 24h)
    asking = cy.new_call(Server.questions.ask(topic_id(cy, "Billing"), "Again", "Hello?"))
    adding = cy.new_call(Server.questions.follow_up(id, "Hello?"))
    answers = race([asking, adding], delays)
    expect answers.count(answer => answer.status() == 200) == 1
    expect answers.count(answer => answer.contains("Try again in")) == 1
    expect cy.send(Server.questions.mine()).size + message_count(cy, id) == 22

    // Ten o'clock's messages took a few seconds to send.
    set_clock(nine + 25h + 10s)
    add_messages(cy, id, 49)
    expect add_messages(cy, id, 1) fails e and e.message.ends_with("Try again in 23 hours.")
  })
}

test "a full question sends its customer to a new one, and still takes replies"
    with scenarios, test_tabs {
  set_time_limit(2m)
  play(() => {
    (di, ann, sam) = (joined("di"), invited("ann", :agent).0, invited("sam", :senior).0)
    id = asked(di)
    for day in 1..=5 {
      add_messages(di, id, if day == 1 { 39 } else { 40 })
      if day <= 3 { reply(di, ann, sam, id) }
      move_clock(24h)
    }

    move_clock(24h)
    expect message_count(di, id) == 203
    tab = di.open_tab("/questions/{id}")
    tab.type("Add a message", "And another thing.")
    tab.click("Send")
    expect tab.is_visible(
      "This question has reached its limit of 200 messages from you. Ask a new question to go on."
    )
    expect tab.value("Add a message") == "And another thing."

    _ = asked(di)
    reply(di, ann, sam, id)
    expect message_count(di, id) == 204
  })
}

fn reply(customer: TestClient, agent: TestClient, senior: TestClient, id: Str) {
  _ = submitted(agent, id, messages_read: message_count(customer, id))
  pass_draft(senior, id)
}

test "the desk's own people have the same allowance, and their replies use none of it"
    with scenarios {
  set_time_limit(2m)
  role = each(Role.agent, Role.senior, Role.admin)
  play(() => {
    ((cy, _, sam), bo) = (cast(), invited("bo", role).0)
    reply(cy, bo, sam, asked(cy))
    add_messages(bo, asked(bo), 49)
    expect asked(bo) fails e and e.message.ends_with("Try again in 24 hours.")
    reply(cy, bo, sam, asked(cy))
  })
}
