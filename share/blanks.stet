// What a reader can't see, and so which text looks blank or reads the same as another. The page and
// the server both go by this.
import unicode

// Unicode's list leaves out its marks for annotations and objects, which Chromium doesn't draw.
pub fn is_invisible(char: Char) -> Bool {
  unicode.is_default_ignorable(char) or char is '\u{fff9}'..='\u{fffc}'
}

// Use this for what someone has typed, since `is_blank` misses most invisible characters.
pub fn looks_blank(text: Str) -> Bool {
  claim if text.is_blank() { result }

  // The loop would say the same, but the claim is then plain to the prover.
  if text.is_blank() { return true }
  for char in text.chars {
    if not char.is_space() and not is_invisible(char) { return false }
  }

  true
}

// The words that a reader sees, with one space between each.
pub fn as_read(text: Str) -> Text {
  visible = unicode.split_where(text, is_invisible).join("")
  unicode.words(visible).join(" ")
}

// Spacing and invisible characters don't make a new wording.
pub fn is_same_wording(first: Str, second: Str) -> Bool {
  // The rules and the code both call this, so only this claim would notice a mistake in it.
  claim if first == second { result }

  as_read(first) == as_read(second)
}

// Drops what `unicode.trim` would, but only at the end.
pub fn trim_end(text: Str) -> Str {
  from text
  claim text.starts_with(result)
  claim every n in utf8_chars(text.bytes[result.size..]) { is_trimmed(n) }
  claim result.size <= text.trim_end().size

  unicode.split_suffix_where(text, char => char.is_space() or char == '\u{feff}').0
}

// Unicode's white space, and the byte order mark.
spec fn is_trimmed(code: Int) -> Bool {
  is_blank_char(code) and code is not 0x200b..=0x200d and code != 0x2060
}
