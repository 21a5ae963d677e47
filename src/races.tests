// Cy, Ann and Sam act on one question from three pages. Some order of their calls has to explain
// every result, by a plain model that's written from NOTES.md and shares no code with the desk.
import calls { Edit, Seen }
import concurrency_check
import tasks
import server/scenarios { TestClient, wait }
import ../share/text_limits { NewWording }
import ./account
import ./main { play }
import ./questions { Status }
import ./reviews { Reading }
import ./scenes {
  asked, cast, drop_reply_correction, earn_passes, flag_reply, having_read, return_draft,
  reword_draft, save_signature, submitted,
}
import ./signatures
import ./tickets

type Action =
  | look
  | follow_up
  | close
  | reply
  | repeat_returned
  | reword
  | pass
  | send_back
  | flag
  | drop_correction
  | sign
  | unsign

// What's shown is what the page had when the person acted, which may be stale by now.
data Request {
  action: Action,
  shown: Reading,
  shown_in_box: NewWording,
  shown_signature: Text,
  last_sent_alone: Int,
  typed: NewWording,
}

data Draft { number: Int, text: Text, signature: Text, messages_read: Int, rewordings: Int = 0 }

fn Draft.in_full(self) -> Text {
  if @signature == "" { @text } else { "{@text}\n\n{@signature}" }
}

data Model {
  status: Status = :waiting,
  messages: List<Text>,
  held: Draft?,
  returned: List<Text>,
  replies: Int,
  passes: Int,
  signature: Text = "Ann",
  replies_since_trusted: Int = 0,
  unchecked: List<Draft> = [],         // These went straight out.
  sent_while_trusted: List<Int> = [],  // since Ann last earned it
  corrections: List<(Int, Int)> = [],  // the flagged reply, and how many replies there were by then
}

fn Model.answer(edit self, request: Request) -> Text {
  Request { action, shown, shown_in_box, shown_signature, last_sent_alone, typed } = request
  if action is :look { return "{@status.name}: {@messages.join("|")}" }
  if action is :sign | :unsign {
    if shown_signature != @signature { return "refused" }
    @signature = if action is :sign { "Ann {typed}" } else { "" }
    return "done"
  }

  if action is not :follow_up and shown.message_count != @messages.size { return "refused" }
  match action {
    :follow_up => {
      @messages.push(typed)
      @status = :waiting
    }
    :close => @status = :closed
    :reply | :repeat_returned => return @submit(typed)
    :flag => {
      reply = @unchecked.remove(
        @unchecked.find_where(it => it.number == last_sent_alone) else return "refused"
      )
      @returned.push(reply.text)
      @corrections.push((reply.number, @replies))
      if @sent_while_trusted.has(reply.number) { @start_again() }
    }
    :drop_correction => {
      _ = @corrections.remove(
        @corrections.find_where(it => it.0 == last_sent_alone) else return "refused"
      )
    }
    else => {
      draft = copy @held else return "refused"
      is_as_shown = if action is :reword {
        draft.text == shown_in_box
      } else {
        draft.in_full() == shown.text and draft.rewordings == shown.rewordings
      }

      if draft.number != shown.number or not is_as_shown { return "refused" }
      @held = none
      if action is :reword {
        var saved = Draft {
          ..draft,
          text: typed,
          signature: @signature,
          messages_read: @messages.size,
        }

        if saved.in_full() != draft.in_full() { saved.rewordings += 1 }
        @held = saved
      } else if action is :pass {
        @passes += 1
        @send(draft)
      } else {
        @start_again()
        @returned.push(draft.text)
      }
    }
  }

  "done"
}

fn Model.start_again(edit self) {
  @passes = 0
  @replies_since_trusted = 0
  @sent_while_trusted.clear()
}

fn Model.submit(edit self, text: Text) -> Text {
  is_trusted = @passes >= 5
  goes_out = is_trusted and @replies_since_trusted % 4 != 3
  is_shut = @status is :closed and @corrections.is_empty()
  if is_shut or @held is not none or (goes_out and @returned.has(text)) { return "refused" }

  draft = Draft { number: @replies, text, signature: @signature, messages_read: @messages.size }
  @replies += 1
  if is_trusted { @replies_since_trusted += 1 }
  if goes_out {
    @unchecked.push(draft)
    @sent_while_trusted.push(draft.number)
    @send(draft)
  } else {
    @held = draft
  }

  if goes_out { "straight_out" } else if is_trusted { "spot_check" } else { "review" }
}

fn Model.send(edit self, draft: Draft) {
  if @status is :waiting and draft.messages_read == @messages.size { @status = :answered }
  @messages.push(draft.in_full())
  @corrections.retain(((_, replies_by_then)) => draft.number < replies_by_then)
}

data Desk { cy: TestClient, ann: TestClient, sam: TestClient, id: Text }

fn Desk.answer(self, request: Request) -> Text {
  Request { action, shown, shown_in_box, shown_signature, last_sent_alone, typed } = request
  read = shown.message_count
  match action {
    :look => {
      thread = @cy.send(Server.questions.thread(@id))
      return "{thread.summary.status.name}: {thread.lines.map(line => line.text).join("|")}"
    }
    :follow_up => @cy.send(Server.questions.follow_up(@id, typed))
    :close => @cy.send(Server.questions.close(having_read(@id, read)))
    :reply | :repeat_returned => return submitted(@ann, @id, typed, messages_read: read).name
    :reword =>
      reword_draft(@ann, @id, typed, was: shown_in_box, number: shown.number, messages_read: read)
    :pass => @sam.send(Server.reviews.pass(Seen.of(shown), ""))
    :send_back => @sam.send(Server.reviews.send_back(Seen.of(shown), "Say more."))
    :flag => flag_reply(@sam, @id, number: last_sent_alone, messages_read: read)
    :drop_correction =>
      drop_reply_correction(@sam, @id, number: last_sent_alone, messages_read: read)
    :sign => _ = @ann.send(Server.signatures.save(Edit.of(shown_signature, "Ann {typed}")))
    :unsign => _ = @ann.send(Server.signatures.save(Edit.of(shown_signature, "")))
  }

  "done"
}

// Loads the page, and then acts on it. A 500 isn't a refusal, so no order would explain one.
fn Desk.act(self, action: Action, label: Str) -> concurrency_check.Call<Request, Text> {
  ticket = @sam.send(Server.tickets.open(@id))
  message_count = ticket.bookmark.message_count
  shown = ticket.held?.reading
    else Reading { question_id: @id, number: 0, text: "No.", message_count }
  shown_in_box = ticket.held?.typed else "No."
  shown_signature = @ann.send(Server.account.me()).signature
  typed =
    NewWording.of(if action is :repeat_returned { "No." } else { label }) else panic("it's short")
  last_sent_alone = ticket.entries.filter_map(entry => entry.sent?.number).last() else 0
  pace = concurrency_check.Timing { gaps: [0ms, 1ms, 5ms, 20ms] }
  wanted = Request { action, shown, shown_in_box, shown_signature, last_sent_alone, typed }
  concurrency_check.call(wanted, pace, request => {
    @answer(request) catch e {
      if 400 <= (e.status else 0) < 500 { "refused" } else { e.message }
    }
  })
}

test "whatever people do at once, some order of their calls explains it" (pages: [[Action; 6]; 3])
    with scenarios {
  set_time_limit(5m)
  play(() => {
    // Ann's first draft was returned, and a pass of her second will earn her the send button.
    (cy, ann, sam) = cast()
    save_signature(ann, "Ann")
    id = asked(cy)
    _ = submitted(ann, id, "No.")
    return_draft(sam, id)
    earn_passes(cy, ann, sam, 4)
    _ = submitted(ann, id, "Yes.")
    held = Draft { number: 1, text: "Yes.", signature: "Ann", messages_read: 1 }
    first = Model { messages: ["Can you help?"], held, returned: ["No."], replies: 2, passes: 4 }

    desk = Desk { cy, ann, sam, id }
    var records = tasks.map_index(pages.size, page => {
      List.filled_by(6, turn => desk.act(pages[page][turn], "{page}.{turn}"))
    })

    wait(1s)
    records.push([desk.act(:look, "last")])
    history = concurrency_check.merge(records)
    expect history.all(call => call.result is not none)
    violation = concurrency_check.find_violation(
      first,
      history,
      (edit model, call) => model.answer(call.request) == call.result,
    )
    expect violation is none
  })
}
