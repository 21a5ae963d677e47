// A visit to a screen that shows a conversation. The page can't tell what has been read, so a press
// tells the server only of what was there when the visit began, or when it was last stopped. The
// server then refuses the first press after a change, and share/stops.stet has the words for that.
//
// `calls.deciding_on` won't do for this, since it forgets a change at Back, a reload, a sign-in or
// a later press of another button.
import calls { CallError, Seen }
import json { Json }
import router
import ../../share/stops
import ../../src/conversation { Bookmark }
import ../../src/questions { Thread }
import ../../src/reviews { Reading }
import ../../src/tickets { Ticket }

// How far a conversation and its held draft have got.
pub data Mark { message_count: Int, rewordings: Int = 0 }

Mark is Json { is_saved = true }

// What a screen has. `last_from_others` is the position of someone else's latest message.
pub data Shown {
  user_id: Text,
  question_id: Text,
  is_at_desk: Bool,
  mark: Mark,
  last_from_others: Int?,
}

pub fn of_ticket(ticket: Ticket) -> Shown {
  Shown {
    user_id: ticket.my_id,
    question_id: ticket.summary.id,
    is_at_desk: true,
    mark: Mark {
      message_count: ticket.bookmark.message_count,
      rewordings: ticket.held?.reading.rewordings else 0,
    },
    last_from_others: ticket.entries.last_where(entry => not entry.is_from_me)?.line.position,
  }
}

pub fn of_thread(thread: Thread) -> Shown {
  Shown {
    user_id: thread.my_id,
    question_id: thread.summary.id,
    is_at_desk: false,
    mark: Mark { message_count: thread.bookmark.message_count },
    last_from_others: thread.lines.last_where(line => line.is_reply)?.position,
  }
}

// The user's own messages stop nothing.
fn Shown.has_message_after(self, mark: Mark) -> Bool {
  @last_from_others is some(position) and position >= mark.message_count
}

fn Shown.is_reworded_after(self, mark: Mark) -> Bool { @mark.rewordings > mark.rewordings }

// How many messages a press says have been read, by someone who had got as far as this mark.
fn Shown.messages_read(self, mark: Mark) -> Int {
  if @has_message_after(mark) { mark.message_count } else { @mark.message_count }
}

fn fetch_again(shown: Shown) -> Shown {
  if shown.is_at_desk {
    return of_ticket(await Server.tickets.open(shown.question_id))
  }

  of_thread(await Server.questions.thread(shown.question_id))
}

// The boxes that are typed in during a visit. A ticket has a check's box under each sent reply.
pub type TextBox = reply | rewording | review_comment | check_comment(position: Int) | follow_up

pub helper visiting(path: Text, shown: Shown) {
  live key = "visit {shown.user_id} {path}"

  // A load never starts a new visit, since the page can't tell it from a reload or Back.
  task arrive {
    is_new = router.arrival is :pushed | :replaced and not may_have_typing(@key)
    store(@key, if is_new { shown.mark } else { read_so_far() })
  }

  // Back may show an older result than was last read, and then the newer one is a change again.
  fn read_so_far() -> Mark {
    mark = stored(@key) else return shown.mark
    Mark {
      message_count: min(mark.message_count, shown.mark.message_count),
      rewordings: min(mark.rewordings, shown.mark.rewordings),
    }
  }

  // Makes a call that a new message should stop.
  pub fn act<T: Owned>(call: fn(Seen<Bookmark>) -> T fails CallError) -> T {
    mark = read_so_far()
    bookmark = Bookmark { question_id: shown.question_id, message_count: shown.messages_read(mark) }

    // allow(unchecked-edit): the bookmark leaves out whatever has come during the visit
    await call(Seen.of(bookmark)) catch refusal {
      fail await explained(refusal, latest => {
        stops.explanation(latest.has_message_after(mark), false)
      })
    }
  }

  // Makes a call that a new message or a rewording should stop.
  pub fn review(on_screen: Reading, call: fn(Seen<Reading>) fails CallError) {
    mark = read_so_far()
    reading = Reading {
      ..on_screen,
      message_count: shown.messages_read(mark),
      rewordings: mark.rewordings,
    }

    // allow(unchecked-edit): the reading leaves out whatever has come during the visit
    await call(Seen.of(reading)) catch refusal {
      fail await explained(refusal, latest => {
        stops.explanation(latest.has_message_after(mark), latest.is_reworded_after(mark))
      })
    }
  }

  // Puts a stop in the page's words, and the change then counts as read. Any other refusal is
  // returned as it is, and so is a stop that the page can't explain.
  fn explained(refusal: CallError, explain: fn(Shown) -> Str?) -> CallError {
    if refusal.code != "changed_elsewhere" { return refusal }

    // The screen may not have the change yet, and mustn't stop them again when it does.
    latest = await fetch_again(shown) catch _ { return refusal }
    message = explain(latest) else return refusal
    store(@key, latest.mark)
    CallError { ..refusal, message }
  }

  // Unsaved words come back even after a link, so they keep the visit going. Call this whenever a
  // box's text changes.
  pub fn note_typing(box: TextBox, text: Str) {
    if text.is_empty() { return forget_typing(box) }
    _ = Storage.set(:tab, typing_key(@key, box), "yes")
  }

  // Call this once a box's words have been saved or canceled.
  pub fn forget_typing(box: TextBox) { _ = Storage.set(:tab, typing_key(@key, box), none) }
}

// ## What the tab stores

// The marks that the browser had no room for. They last until a reload.
var unstored = Map<Text, Mark>()

fn stored(key: Str) -> Mark? {
  if @unstored.get(key) is some(mark) { return mark }
  json.try_decode<Mark>(try Storage.get(:tab, key))
}

fn store(key: Str, mark: Mark) {
  if @unstored.has(key) or not Storage.set(:tab, key, json.encode(mark)) { @unstored[key] = mark }
}

// A tab that was open before an upgrade may still have these keys, so they shouldn't change.
fn typing_key(key: Str, box: TextBox) -> Text {
  match box {
    :reply => "{key} typing reply"
    :rewording => "{key} typing draft"
    :review_comment => "{key} typing comment"
    :check_comment(position) => "{key} typing comment {position}"
    :follow_up => "{key} typing message"
  }
}

fn may_have_typing(key: Str) -> Bool {
  @unstored.has(key) or Storage.keys(:tab).any(other => other.starts_with("{key} typing "))
}
