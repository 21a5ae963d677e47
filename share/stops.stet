// What someone is told when a change that they haven't read stops their press.
//
// The server refuses the press, and the page then fetches the conversation, and puts its own words
// in place of the server's. So the server's words only show if that fetch fails, or if it finds no
// change by anyone else, as when the user has just written from another tab.

// ## The page's words

pub table explanation(has_new_message: Bool, is_reworded: Bool) -> Str? {
  false | false => none
  true  | false => new_message
  false | true  => "This draft has changed since you opened it. Read it again before you decide."
  true  | true  => "There's a new message, and the draft has changed since you opened it. Read both."
}

// ## The server's words

// This is for every press but a review's.
pub const new_message = "There's a new message in this conversation. Read it, and then try again."

pub table review_refusal(is_reworded: Bool) -> Str {
  false => "The customer has written again. Read their message before you decide."
  true  => "This draft has been reworded since you read it. Read it again before you decide."
}
