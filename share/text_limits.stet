// How long each kind of text may be. A form shows the message that follows each `where`.
import json { Json }
import ./blanks { looks_blank }

// ## Text with two types
// Earlier builds saved text that looks blank, so no saved type can rule that out. A `Saved` type is
// what a row may hold, and a `New` one is what someone may type now. Both have the message, since a
// `where` can neither inherit one nor take it from a constant.

pub type SavedUserName = Text
  where not it.is_blank() and it.char_count() <= 100, "Enter a name of up to 100 characters."

pub type NewUserName = SavedUserName
  where not looks_blank(it), "Enter a name of up to 100 characters."

pub type SavedSubject = Text
  where not it.is_blank() and it.char_count() <= 120, "Enter a subject of up to 120 characters."

pub type NewSubject = SavedSubject
  where not looks_blank(it), "Enter a subject of up to 120 characters."

// What a customer or an agent writes, with no signature.
pub type SavedWording = Text
  where not it.is_blank() and it.char_count() <= 5_000,
    "Write something, in up to 5,000 characters."

pub type NewWording = SavedWording
  where not looks_blank(it), "Write something, in up to 5,000 characters."

// ## Text with only its saved type
// Where it matters, the mutation that takes one of these calls `looks_blank` itself.

pub type TopicName = Text
  where not it.is_blank() and it.char_count() <= 30, "Enter a name of up to 30 characters."

pub type TopicHint = Text where it.char_count() <= 100, "Keep this to 100 characters."

pub type Comment = Text where it.char_count() <= 2_000, "Keep the comment to 2,000 characters."

pub type Signature = Text where not it.is_blank() and it.char_count() <= 200

// This has room for a wording, two line breaks and a signature.
pub type MessageText = Text where not it.is_blank() and it.char_count() <= 5_202

// ## The same messages, for code that tests the text itself

pub const wording_refusal = refusal_of<NewWording>("")
pub const topic_name_refusal = refusal_of<TopicName>("")
pub const comment_refusal = refusal_of<Comment>("x".repeat(2_001))

// Code can only get a `where`'s message by reading a value that breaks it. This runs in the build.
fn refusal_of<T: Json + Owned>(bad_text: Str) -> Text {
  _ = json.decode<T>(json.encode(Text(bad_text))) catch error { return "{error.reason}" }
  panic("that text fits its type")
}
