import calls { CallError }
import server/backend
import server/saved_state
import ../conversation
import ../questions
import ../state { Message, Question, Topic }
import ./inside { question_at }
import ./samples { cys_question, rule_broken_by }

const epoch = Moment.epoch()

// Cy has asked "q", and written this many messages on it, whatever the limits say.
fn desk(count: Int, sent_at: Moment) -> State {
  var db = State {}
  db.topics.insert("billing", Topic { name: "Billing", hint: "" })
  conversation.save(edit db, "q", Question { ..cys_question, since: sent_at })
  for _ in 0..count { append(edit db, "q", sent_at) }
  db
}

fn append(edit db: State, id: Str, sent_at: Moment, is_reply: Bool = false) {
  question = question_at(db, id) else panic("it has been asked")
  message = Message {
    author_id: if is_reply { "ann" } else { question.customer_id },
    text: "Hello",
    sent_at,
    reply_number: if is_reply { 0 } else { none },
  }

  conversation.append(edit db, id, question, message)
}

// ## Changes that a faulty mutation might make

fn writing(before: State, sent_at: Moment = epoch) -> Text {
  rule_broken_by(before, "cy", :customer, db => append(edit db, "q", sent_at))
}

test "a customer writes at most 50 messages in 24 hours" {
  expect writing(desk(49, epoch)) == "" and writing(desk(50, epoch - 24h)) == ""
  expect writing(desk(50, epoch - 24h + 1ms)).contains("at most 50")
  expect writing(desk(1, epoch), sent_at: epoch - 24h).contains("at most 50")
}

test "a question takes at most 200 of its customer's messages" {
  expect writing(desk(199, epoch - 24h)) == ""
  expect writing(desk(200, epoch - 24h)).contains("at most 200")
}

// ## The mutations, against a plain list

type Person = cy | di

table Burst  | size: Int {
  one        | 1
  few        | 9
  nearly_all | 49
  too_many   | 52
}

table Pause  | length: Duration {
  instant    | 1ms
  hour       | 1h
  rest_of_it | 23h
  nearly_day | 24h - 1ms
  day        | 24h
}

// After a pause, someone writes on their latest question or on a new one, and then gets a reply.
data Round { pause: Pause, person: Person, asks: Bool, burst: Burst }

data Written { person: Person, question_id: Text, at: Moment }

// What a refusal has to say, if there is one.
fn advice(history: [Written], person: Person, question_id: Text?, now: Moment) -> Text? {
  if history.count(it => it.question_id == question_id) >= 200 { return "Ask a new question" }
  ends = history.filter(it => it.person == person and now < it.at + 24h).map(it => it.at + 24h)
  if ends.size < 50 { return none }
  free_at = ends.first_where(end => ends.count(other => other > end) < 50) else panic("all end")
  minutes = (free_at - now).ms().ceil_div(60_000)
  parts = [(minutes / 60).with_noun("hour", "hours"), (minutes % 60).with_noun("minute", "minutes")]
  "Try again in {parts.filter(part => not part.starts_with("0")).join(" and ")}."
}

// Asks a question if there's no id. Returns the id of the one that it wrote on.
fn write(edit db: State, person: Person, question_id: Text?, now: Moment) -> Text {
  user = backend.fake_user(person.name)
  var tx = saved_state.fake_tx(person.name, now)
  id = question_id else return questions.ask(user, edit db, edit tx, "billing", "Hi", "Hello")
  questions.follow_up(user, edit db, edit tx, id, "Hello")
  id
}

test "a message is refused just when it's past a limit, and says what to do" (rounds: [Round; 8]) {
  set_time_limit(2m)
  saved_earlier = each(1, 70, 150, 199, 205)
  var db = desk(0, epoch), history = List<Written>(), now = epoch
  for _ in 0..saved_earlier {
    now += 1m
    append(edit db, "q", now)
    history.push(Written { person: :cy, question_id: "q", at: now })
  }

  for round in rounds {
    now += round.pause.length
    person = round.person
    for turn in 0..round.burst.size {
      latest = copy history.last_where(it => it.person == person)?.question_id
      target = if round.asks and turn == 0 { none } else { latest }
      if advice(history, person, target, now) is some(words) {
        expect write(edit db, person, target, now) fails CallError(e) and e.message.contains(words)
        break
      }

      history.push(Written { person, question_id: write(edit db, person, target, now), at: now })
    }

    if history.last() is some(last) { append(edit db, last.question_id, now, is_reply: true) }
  }

  expect db.messages.size() == history.size + rounds.size
}
