import ./spellings { Filler, Gap }

// Runs of white space and of invisible characters, from Unicode's own lists.
const unseen_ranges: List<(Int, Int)> = [
  (0x9, 0xd), (0x20, 0x20), (0x85, 0x85), (0xa0, 0xa0), (0xad, 0xad), (0x34f, 0x34f),
  (0x61c, 0x61c), (0x115f, 0x1160), (0x1680, 0x1680), (0x17b4, 0x17b5), (0x180b, 0x180f),
  (0x2000, 0x200f), (0x2028, 0x202f), (0x205f, 0x206f), (0x3000, 0x3000), (0x3164, 0x3164),
  (0xfe00, 0xfe0f), (0xfeff, 0xfeff), (0xffa0, 0xffa0), (0xfff0, 0xfffc), (0x1bca0, 0x1bca3),
  (0x1d173, 0x1d17a), (0xe0000, 0xe0fff),
]

test "text looks blank just when none of its characters can be seen" {
  set_time_limit(2m)
  expect looks_blank("")
  for code in 0..=0x10ffff {
    char = Char.of(code) else continue
    is_unseen = unseen_ranges.any(((first, last)) => first <= code <= last)
    expect looks_blank("\u{200e} {char}\n\u{ad}") == is_unseen
  }
}

// ## The same wording

test is_same_wording {
  "No.", " No.\r\n"                   => true
  "\u{feff}No.\u{a0}", "No.\u{200b} " => true
  "No.", "No!"                        => false
  "no.", "No."                        => false
  "No. Sorry.", "No.\n\nSorry."       => true
}

data Spelling { gaps: [Gap; 3], fillers: [Filler; 5], start: Gap?, end: Gap? }

fn Spelling.spell(self, plain: Str) -> Text {
  var text = Text(@start?.text else "")
  for (i, char) in unicode.char_indices(plain) {
    text.add(@fillers[i % 5].text)
    if char == ' ' { text.add(@gaps[i % 3].text) } else { text.push_char(char) }
  }

  "{text}{@end?.text else ""}{@fillers[0].text}"
}

// Each of these reads differently from the others.
const wordings: List<Text> = [
  "We never do.",
  "we never do.",
  "We never do",
  "We never do .",
  "Wenever do.",
  "We ne ver do.",
  "We néver do.",
  "We ne\u{301}ver do!",
  "We do never.",
]

test "two wordings are the same just when they read the same" (
  returned: Spelling,
  typed: Spelling,
) {
  for first in wordings {
    for second in wordings {
      expect is_same_wording(returned.spell(first), typed.spell(second)) == (first == second)
    }
  }
}
