import server/private_rows { Private }
import ../conversation
import ../roles { Role }
import ../state { Message, Question, Reply }
import ./samples { anns_draft, cys_question, enter, now, review_by, rule_broken_by }

fn question(db: State) -> Question { question_at(db, "q") else panic("it has been asked") }
fn draft(db: State) -> Reply { reply_at(db, ("q", 0)) else panic("it has been submitted") }

fn set_status(edit db: State, status: Status) {
  conversation.save(edit db, "q", Question { ..question(db), status })
}

fn add_customers_message(edit db: State) {
  message = Message { author_id: "cy", text: "Help!", sent_at: now }
  conversation.append(edit db, "q", question(db), message)
}

fn pass_the_draft(edit db: State) {
  passed = Reply { ..draft(db), outcome: :passed(review_by("sam", "")) }
  enter(edit db, ("q", 0), passed, :passed, question(db))
}

// Cy has written this many messages, and Ann's answer to the first is held.
fn desk(status: Status, messages: Int = 1) -> State {
  var db = State {}
  conversation.save(edit db, "q", Question { ..cys_question, status })
  for _ in 0..messages { add_customers_message(edit db) }
  db.replies.insert(("q", 0), Private("ann", Reply { ..anns_draft, messages_read: 1 }))
  db
}

test "a customer's message leaves their question waiting" {
  (before, status) = (desk(each(Status.all)), each(Status.all))
  rule = rule_broken_by(before, "cy", :customer, db => {
    add_customers_message(edit db)
    set_status(edit db, status)
  })

  expect if status is :waiting { rule == "" } else { rule.contains("message waits") }
}

test "a reply answers a waiting question, unless the customer has written since" {
  (old_status, messages, right_status) = each(
    (Status.waiting, 1, Status.answered),
    (Status.waiting, 2, Status.waiting),
    (Status.answered, 1, Status.answered),
    (Status.closed, 1, Status.closed),
    (Status.closed, 2, Status.closed),
  )
  status = each(Status.all)
  rule = rule_broken_by(desk(old_status, messages), "sam", :senior, db => {
    pass_the_draft(edit db)
    set_status(edit db, status)
  })

  expect if status == right_status { rule == "" } else { rule.contains("message waits") }
}

test "nobody marks a question as answered or waiting by hand" {
  (old_status, status) = (each(Status.all), each(Status.answered, Status.waiting))
  rule =
    rule_broken_by(desk(old_status), each("cy", "sam"), :admin, db => set_status(edit db, status))
  expect if status == old_status { rule == "" } else { rule.contains("only a message changes") }
}

test "a new question is waiting" {
  asked = question(desk(each(Status.answered, Status.closed), messages: 0))
  rule = rule_broken_by(State {}, "cy", :customer, db => conversation.save(edit db, "q", asked))
  expect rule.contains("only a message changes")
}

fn closing(user_id: Str, role: Role) -> Text {
  rule_broken_by(desk(:waiting), user_id, role, db => set_status(edit db, :closed))
}

test "only its customer or a senior closes a question" {
  expect closing("cy", :customer) == "" and closing("sam", :senior) == ""
  expect closing("ann", :agent).contains("the customer or a senior closes")
}

test "a question's date moves with its status, and only then" {
  status = each(Status.waiting, Status.closed)
  rule = rule_broken_by(desk(:waiting), "cy", :customer, db => {
    conversation.save(edit db, "q", Question { ..question(db), status, since: now + 1m })
  })

  expect rule.contains("is dated")
}

test "a reworded draft answers the messages that are there, and no more" {
  messages_read = each(1, 2, 3)
  rule = rule_broken_by(desk(:waiting, 2), "ann", :agent, db => {
    db.replies.put(("q", 0), Private("ann", Reply {
      ..draft(db),
      text: "Goodbye",
      messages_read,
      rewordings: 1,
    }))
  })

  expect if messages_read == 2 { rule == "" } else { rule.contains("when it was worded") }
}
