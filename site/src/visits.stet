// A visit to a screen that shows a conversation. The page can't tell what has been read, so a press
// tells the server only of what was there when the visit began, or when it was last stopped. The
// server then refuses the first press after a change.
//
// `calls.deciding_on` won't do for this, since it forgets a change at Back, a reload, a sign-in or
// a later press of another button.
import calls { CallError, Seen }
import json { Json }
import router
import ../../src/conversation { Bookmark }
import ../../src/questions { Thread }
import ../../src/reviews { Reading }
import ../../src/tickets { Ticket }

// How far a conversation and its held draft have got.
pub data Mark { message_count: Int, rewordings: Int = 0 }

Mark is Json { is_saved = true }

// What a screen has. `last_from_others` is the position of someone else's latest message.
pub data Shown {
  user_id: Text,
  question_id: Text,
  is_at_desk: Bool,
  mark: Mark,
  last_from_others: Int?,
}

pub fn of_ticket(ticket: Ticket) -> Shown {
  Shown {
    user_id: ticket.my_id,
    question_id: ticket.summary.id,
    is_at_desk: true,
    mark: Mark {
      message_count: ticket.bookmark.message_count,
      rewordings: ticket.held?.reading.rewordings else 0,
    },
    last_from_others: ticket.entries.last_where(entry => not entry.is_from_me)?.line.position,
  }
}

pub fn of_thread(thread: Thread) -> Shown {
  Shown {
    user_id: thread.my_id,
    question_id: thread.summary.id,
    is_at_desk: false,
    mark: Mark { message_count: thread.bookmark.message_count },
    last_from_others: thread.lines.last_where(line => line.is_reply)?.position,
  }
}

// The user's own messages stop nothing.
fn Shown.has_message_after(self, read: Mark) -> Bool {
  @last_from_others is some(position) and position >= read.message_count
}

fn fetch_again(shown: Shown) -> Shown {
  if shown.is_at_desk {
    return of_ticket(await Server.tickets.open(shown.question_id))
  }

  of_thread(await Server.questions.thread(shown.question_id))
}

pub helper visiting(path: Text, shown: Shown) {
  live key = "visit {shown.user_id} {path}"

  // A load never starts a new visit, since the page can't tell it from a reload or Back.
  task arrive {
    is_new = router.arrival is :pushed | :replaced and not may_have_typing(@key)
    store(@key, if is_new { shown.mark } else { last_read() })
  }

  // Back may show an older result than was last read, and then the newer one is a change again.
  fn last_read() -> Mark {
    read = stored(@key) else return shown.mark
    Mark {
      message_count: min(read.message_count, shown.mark.message_count),
      rewordings: min(read.rewordings, shown.mark.rewordings),
    }
  }

  fn messages_read() -> Int {
    read = last_read()
    if shown.has_message_after(read) { read.message_count } else { shown.mark.message_count }
  }

  // Unsaved words come back even after a link, so they keep the visit going. Call this with "" once
  // they've been saved or canceled.
  pub fn note_typing(box: Str, text: Str) {
    _ = Storage.set(:tab, "{@key} typing {box}", if text.is_empty() { none } else { some("yes") })
  }

  pub fn act<T: Owned>(call: fn(Seen<Bookmark>) -> T fails CallError) -> T {
    read = Bookmark { question_id: shown.question_id, message_count: messages_read() }
    await press(read, call, is_review: false)
  }

  pub fn review(reading: Reading, call: fn(Seen<Reading>) fails CallError) {
    read = Reading { ..reading, message_count: messages_read(), rewordings: last_read().rewordings }
    await press(read, call, is_review: true)
  }

  // A change counts as read once a stop has told of it.
  fn press<R: Copy + Owned, T: Owned>(
    value: R,
    call: fn(Seen<R>) -> T fails CallError,
    is_review: Bool,
  ) -> T {
    read = last_read()

    // allow(unchecked-edit): the value leaves out whatever has come during the visit
    await call(Seen.of(value)) catch refusal {
      if refusal.code != "changed_elsewhere" { fail refusal }

      // The screen may not have the change yet, and mustn't stop them again when it does.
      latest = await fetch_again(shown) catch _ { fail refusal }
      is_reworded = is_review and latest.mark.rewordings > read.rewordings
      message = reason(latest.has_message_after(read), is_reworded) else fail refusal
      store(@key, latest.mark)
      fail CallError { ..refusal, message }
    }
  }
}

table reason(has_new_message: Bool, is_reworded: Bool) -> Str? {
  false | false => none
  true  | false => "There's a new message in this conversation. Read it, and then try again."
  false | true  => "This draft has changed since you opened it. Read it again before you decide."
  true  | true  => "There's a new message, and the draft has changed since you opened it. Read both."
}

// The marks that the browser had no room for. They last until a reload.
var unstored = Map<Text, Mark>()

fn stored(key: Str) -> Mark? {
  if @unstored.get(key) is some(mark) { return mark }
  json.try_decode<Mark>(try Storage.get(:tab, key))
}

fn store(key: Str, mark: Mark) {
  if @unstored.has(key) or not Storage.set(:tab, key, json.encode(mark)) { @unstored[key] = mark }
}

fn may_have_typing(key: Str) -> Bool {
  @unstored.has(key) or Storage.keys(:tab).any(other => other.starts_with("{key} typing "))
}
