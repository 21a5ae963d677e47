// Plays generated stories on the desk and on a plain model, which is written from NOTES.md and
// shares no code with the desk. The model keeps everything that has happened, and works out trust
// and corrections from that alone.
import server/scenarios { TestClient }
import ../share/text_limits { NewWording }
import ./account { signed_in }
import ./checks
import ./main { play }
import ./people { invited }
import ./questions
import ./scenes {
  asked, earn_passes, filed, flag_reply, having_read, mark_reply_fine, pass_draft, return_draft,
  take_over, trusted_cast,
}
import ./tickets
import ./replies

// Tess is a senior. Sam reviews and checks, and writes nothing.
type Writer = ann | bo | tess

// This picks one of the replies that a step could apply to.
type Pick = Int where 0 <= it <= 3

type Step =
  | reply(Writer)
  | reply_and_pass(Writer)
  | pass
  | send_back
  | mark_fine(Pick)
  | flag(Pick, is_owed: Bool)
  | drop_correction(Pick)
  | earn_trust(Writer)
  | follow_up
  | close

type Fate = held | returned | passed | unchecked | fine | flagged

// Each time is the number of a step.
data Story {
  writer: Writer,
  fate: Fate,
  submitted: Int,
  messages_read: Int,
  owed_from: Int? = none,
}

data Model {
  time: Int = 0,
  replies: List<Story> = [],
  messages: Int = 1,
  is_waiting: Bool = true,
  is_closed: Bool = false,

  // These are by writer.
  passes: [Int; 3] = [5; 3],
  sends: [Int; 3] = [0; 3],
  lost_trust_at: [Int; 3] = [0; 3],
}

fn Story.is_out(self) -> Bool { @fate is not :held and @fate is not :returned }

fn Model.is_owed(self, flagged: Story) -> Bool {
  flagged_at = flagged.owed_from else return false
  not @replies.any(it => {
    it.is_out()
      and it.submitted > flagged_at
      and (it.writer == flagged.writer or it.writer is :tess)
  })
}

fn Model.is_held(self) -> Bool { @replies.last()?.fate == :held }

fn Model.stage(self, viewer: Writer) -> Text {
  is_owed = @replies.any(it => @is_owed(it) and (it.writer == viewer or viewer is :tess))
  if @is_closed and not is_owed { return "closed" }
  if @is_held() { return "in_review" }
  if @replies.last() is some(last) and last.fate is :returned {
    if last.writer == viewer or viewer is :tess { return "returned" }
  }

  if is_owed { "correction_owed" } else if @is_waiting { "needs_reply" } else { "answered" }
}

fn Model.standing(self, writer: Writer) -> Text {
  passes = @passes[Int(writer)]
  if passes < 5 { "{passes} passes" } else { "{@sends[Int(writer)] % 4} sends" }
}

fn Model.start_again(edit self, writer: Writer) {
  @passes[Int(writer)] = 0
  @sends[Int(writer)] = 0
  @lost_trust_at[Int(writer)] = @time
}

fn Model.deliver_last(edit self, fate: Fate) {
  edit last = @replies[@replies.size - 1]
  last.fate = fate
  if last.messages_read == @messages { @is_waiting = false }
  @messages += 1
}

fn Model.pick(self, pick: Pick, is_wanted: fn(Story) -> Bool) -> Int? {
  numbers = List.filled_by(@replies.size, i => i).filter(i => is_wanted(@replies[i]))
  if numbers.is_empty() { none } else { numbers[pick % numbers.size] }
}

data Desk { cy: TestClient, sam: TestClient, writers: [TestClient; 3], id: Text }

fn Desk.take_step(self, edit model: Model, step: Step) {
  model.time += 1
  seen = having_read(@id, model.messages)
  match step {
    :reply(writer) => @reply(edit model, writer)
    :reply_and_pass(writer) => {
      @reply(edit model, writer)
      @pass(edit model)
    }
    :pass => @pass(edit model)
    :send_back => if model.is_held() {
      return_draft(@sam, @id)
      number = model.replies.size - 1
      model.replies[number].fate = :returned
      model.start_again(model.replies[number].writer)
    }
    :mark_fine(pick) => if model.pick(pick, it => it.fate is :unchecked) is some(number) {
      mark_reply_fine(@sam, @id, number: number, messages_read: model.messages)
      model.replies[number].fate = :fine
    }
    :flag(pick, is_owed) => if model.pick(pick, it => it.fate is :unchecked) is some(number) {
      flag_reply(@sam, @id, is_owed: is_owed, number: number, messages_read: model.messages)
      story = copy model.replies[number]
      model.replies[number] = Story {
        ..story,
        fate: :flagged,
        owed_from: if is_owed { model.time } else { none },
      }

      if model.lost_trust_at[Int(story.writer)] < story.submitted {
        model.start_again(story.writer)
      }
    }
    :drop_correction(pick) => if model.pick(pick, it => it.fate is :flagged) is some(number) {
      answer = @sam.post_call(Server.checks.drop_correction(seen, number))
      expect answer.status() == if model.is_owed(model.replies[number]) { 200 } else { 400 }
      model.replies[number].owed_from = none
    }
    :earn_trust(writer) => if model.passes[Int(writer)] < 5 {
      // Sam asks these, so that Cy stays within the daily limit.
      earn_passes(@sam, @writers[Int(writer)], signed_in("admin"), 5 - model.passes[Int(writer)])
      model.passes[Int(writer)] = 5
    }
    :follow_up => {
      @cy.send(Server.questions.follow_up(@id, "Hello?"))
      (model.messages, model.is_waiting, model.is_closed) = (model.messages + 1, true, false)
    }
    :close => {
      @cy.send(Server.questions.close(seen))
      model.is_closed = true
    }
  }
}

fn Desk.reply(self, edit model: Model, writer: Writer) {
  client = @writers[Int(writer)]
  take_over(client, @id)
  text = NewWording.of("Reply {model.time}") else panic("it's short")
  answer = client.post_call(Server.replies.submit(having_read(@id, model.messages), text))
  is_refused = model.stage(writer) == "closed" or model.is_held()
  expect answer.status() == if is_refused { 400 } else { 200 }
  if is_refused { return }

  model.replies.push(Story {
    writer,
    fate: :held,
    submitted: model.time,
    messages_read: model.messages,
  })

  if model.passes[Int(writer)] < 5 { return }
  model.sends[Int(writer)] += 1
  if model.sends[Int(writer)] % 4 != 0 { model.deliver_last(:unchecked) }
}

fn Desk.pass(self, edit model: Model) {
  if not model.is_held() { return }
  pass_draft(@sam, @id)
  model.deliver_last(:passed)
  model.passes[Int(model.replies[model.replies.size - 1].writer)] += 1
}

fn Desk.compare(self, model: Model) {
  for writer in Writer.all {
    ticket = @writers[Int(writer)].send(Server.tickets.open(@id))
    expect ticket.summary.stage.name == model.stage(writer) and ticket.is_closed == model.is_closed
    expect model.standing(writer) == match ticket.my_standing {
      :learning(passes) => "{passes} passes"
      :trusted(sends) => "{sends} sends"
    }

    for sent in ticket.entries.filter_map(entry => entry.sent) {
      story = model.replies[sent.number]
      expect story.writer == writer or writer is :tess
      expect sent.is_correction_owed == model.is_owed(story)
      expect sent.would_flag_end_trust == (model.lost_trust_at[Int(story.writer)] < story.submitted)
    }
  }
}

test "trust and corrections agree with a plain model" (steps: [Step; 20]) with scenarios {
  set_time_limit(10m)
  play(() => {
    ((cy, ann, sam), bo, tess) =
      (trusted_cast(), invited("bo", :agent).0, invited("tess", :senior).0)
    for writer in [bo, tess] { earn_passes(cy, writer, sam, 5) }
    desk = Desk { id: asked(cy), cy, sam, writers: [ann, bo, tess] }
    var model = Model {}
    for writer in [Writer.ann, :bo, :ann] { desk.take_step(edit model, :reply(writer)) }
    for step in steps {
      desk.take_step(edit model, step)
      desk.compare(model)
    }

    for writer in Writer.all {
      expect filed(desk.writers[Int(writer)], desk.id).ends_with(model.stage(writer))
    }
  })
}
