import unicode
import ../../share/text_limits { SavedWording }
import ../rules/samples { anns_draft }

// Each character that's white space or invisible, and one that's neither.
fn odd_chars() -> List<Char> {
  codes = List.filled_by(0x10000, code => code).filter_map(code => Char.of(code))
  codes.filter(char => char.is_space() or blanks.is_invisible(char) or char == 'é')
}

test "a signature's blank line replaces just what would be trimmed from a signature" {
  set_time_limit(2m)
  for last in odd_chars() {
    for ending in ["{last}", "\n{last}\n", "{last}\u{a0} {last}", "\u{3000}\u{200e}{last}"] {
      text = SavedWording.of("\u{a0}Yes.{ending}") else panic("it's short")
      reply = Reply { ..anns_draft, text }
      expect reply.signed_text() == reply.text
      signed = Reply { ..reply, signature: "Ann" }.signed_text()
      expect signed == "\u{a0}{unicode.trim(reply.text)}\n\nAnn"
    }
  }
}
