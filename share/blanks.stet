// What a reader can't see. The page and the server both go by this.
import unicode

// Unicode's list leaves out its marks for annotations and objects, which Chromium doesn't draw.
pub fn is_invisible(char: Char) -> Bool {
  unicode.is_default_ignorable(char) or char is '\u{fff9}'..='\u{fffc}'
}

// Use this for what someone has typed, since `is_blank` misses most invisible characters.
pub fn looks_blank(text: Str) -> Bool {
  claim if text.is_blank() { result }

  if text.is_blank() { return true }
  for char in text.chars {
    if not char.is_space() and not is_invisible(char) { return false }
  }

  true
}
