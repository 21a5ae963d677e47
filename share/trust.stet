// How the send button is earned and lost. The server decides with this, and the page explains with
// it.

pub const passes_needed = 5
pub const sends_between_checks = 3

pub type Passes = Int where 0 <= it < passes_needed
pub type Sends = Int where 0 <= it <= sends_between_checks

// Where one agent stands in one topic. `sends` counts the replies that have gone straight out since
// they earned trust, or since their last spot check.
pub type Standing = learning(passes: Passes) | trusted(sends: Sends)

pub const beginner: Standing = :learning(0)

// What happens to a reply when it's submitted.
pub type Route = review | spot_check | straight_out

// What can happen to one of the agent's replies in that topic. A flag is only an event if they've
// been trusted without a break since the reply was sent.
pub type Event = submitted | passed | returned | flagged

pub fn Standing.route(self) -> Route {
  match self {
    :learning(_) => :review
    :trusted(sends) => if sends < sends_between_checks { :straight_out } else { :spot_check }
  }
}

pub fn Standing.after(self, event: Event) -> Standing {
  match (self, event) {
    (_, :returned | :flagged) => beginner
    (:learning(passes), :passed) if passes + 1 < passes_needed => :learning(passes + 1)
    (:learning(_), :passed) => :trusted(0)
    (:trusted(sends), :submitted) if sends < sends_between_checks => :trusted(sends + 1)
    (:trusted(_), :submitted) => :trusted(0)
    (:learning(_), :submitted) | (:trusted(_), :passed) => self
  }
}

// ## The brief's rule
// These say it again in terms of an agent's whole history, and with the brief's own numbers.

spec fn passes_in_a_row(history: [Event]) -> Int {
  claim result >= 0

  last = history.last() else return 0
  earlier = passes_in_a_row(history[..history.size - 1])
  match last {
    :submitted => earlier
    :passed => earlier + 1
    :returned | :flagged => 0
  }
}

spec fn replies_since_trusted(history: [Event]) -> Int {
  claim result >= 0

  last = history.last() else return 0
  if passes_in_a_row(history) < 5 { return 0 }
  replies_since_trusted(history[..history.size - 1]) + (if last is :submitted { 1 } else { 0 })
}

spec fn standing_after(history: [Event]) -> Standing {
  last = history.last() else return beginner
  standing_after(history[..history.size - 1]).after(last)
}

proof fn standing_sums_up(history: [Event]) {
  claim match standing_after(history) {
    :learning(passes) => passes == passes_in_a_row(history) and replies_since_trusted(history) == 0
    :trusted(sends) => passes_in_a_row(history) >= 5 and sends == replies_since_trusted(history) % 4
  }

  if history.size > 0 { standing_sums_up(history[..history.size - 1]) }
}

// After five passes in a row, replies go straight out, apart from every fourth one.
pub proof fn follows_the_brief(history: [Event]) {
  claim (standing_after(history).route() is :straight_out)
    == (passes_in_a_row(history) >= 5 and (replies_since_trusted(history) + 1) % 4 != 0)

  standing_sums_up(history)
}

// ## What must never happen

// Nobody answers alone straight after a draft of theirs has been returned.
pub proof fn a_return_stops_the_next_reply(standing: Standing) {
  claim standing.after(:returned).route() is not :straight_out
}

pub proof fn a_flag_gives_no_trust(standing: Standing) {
  claim standing.after(:flagged) is :learning(0)
}

// Nobody earns the send button just by writing a lot, or loses it by doing well.
pub proof fn only_reviews_move_trust(standing: Standing) {
  claim (standing.after(:submitted) is :trusted(_)) == (standing is :trusted(_))
  claim if standing is :trusted(_) { standing.after(:passed) is :trusted(_) }
}
