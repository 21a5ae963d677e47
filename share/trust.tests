// Plays a history, in which s is a submission, p is a pass, r is a return and f is a flag.
// Returns what became of each submission: H if it was held, C if it was held as a spot check, and >
// if it went straight out.
fn routes(history: Str) -> Text {
  var standing = beginner, shown = ""
  for letter in history.bytes {
    match letter {
      's' => {
        shown.add(symbol(standing.route()))
        standing = standing.after(:submitted)
      }
      'p' => standing = standing.after(:passed)
      'r' => standing = standing.after(:returned)
      'f' => standing = standing.after(:flagged)
      else => shown.add(" ")
    }
  }

  shown
}

table symbol(route: Route) -> Str {
  :review       => "H"
  :spot_check   => "C"
  :straight_out => ">"
}

test "the fifth pass earns trust, and then every fourth reply is held" {
  expect routes("spspspspsp sssspssssps") == "HHHHH >>>C>>>C>"
}

test "a return starts the count again" {
  expect routes("spspspspsr spspspspsp s") == "HHHHH HHHHH >"
}

test "a returned spot check takes trust away, and the next cycle starts from the beginning" {
  expect routes("spspspspsp ssssssr spspspspsp ssss") == "HHHHH >>>C>> HHHHH >>>C"
}

test "drafts that are still waiting earn nothing, and a late pass doesn't put off a check" {
  expect routes("ssssssspppp sp sspppss") == "HHHHHHH H >>>C"
}

test "a flag takes trust away, as a return does" {
  expect routes("spspspspsp ssf spspspspsp ssss") == "HHHHH >> HHHHH >>>C"
}
