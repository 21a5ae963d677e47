// For tests of what reads the same.

// Ways to spell the gap between two words.
pub table Gap | text: Str {
  space       | " "
  doubled     | "  "
  tab         | "\t"
  line_break  | "\r\n"
  no_break    | "\u{a0}"
  wide        | "\u{3000}"
  with_mark   | " \u{200e} "
}

// What may come before or after any character.
pub table Filler | text: Str {
  nothing        | ""
  zero_width     | "\u{200b}"
  soft_hyphen    | "\u{ad}"
  direction_mark | "\u{200e}"
  joiner         | "\u{2060}"
  order_mark     | "\u{feff}"
  selector       | "\u{fe0f}"
  tag            | "\u{e0041}"
  anchor         | "\u{fff9}"
  placeholder    | "\u{fffc}"
}
