// What reviews and checks have in common. Either ends in a senior's verdict on a reply.
import calls { CallError }
import ./account
import ./state { Reply, Review, State }

pub type VerdictKind = passed | returned | fine | flagged

// What a senior made of a draft, or of a reply that went straight out.
pub data Verdict { kind: VerdictKind, reviewer: Text, comment: Text, at: Moment }

pub fn verdict_on(db: State, reply: Reply) -> Verdict? {
  (kind, review) = match reply.outcome {
    :sent | :held => return none
    :passed(review) => (VerdictKind.passed, review)
    :returned(review) => (VerdictKind.returned, review)
    :fine(review) => (VerdictKind.fine, review)
    :flagged(review) => (VerdictKind.flagged, review)
  }

  Verdict {
    kind,
    reviewer: account.name_of(db, review.reviewer_id),
    comment: review.comment,
    at: review.at,
  }
}

// The refusal for someone who comes after a verdict.
pub fn already(db: State, kind: VerdictKind, review: Review) -> CallError {
  calls.invalid("{account.name_of(db, review.reviewer_id)} has already {deed(kind)}.")
}

table deed(kind: VerdictKind) -> Str {
  :passed   => "passed this draft"
  :returned => "returned this draft"
  :fine     => "marked this reply Fine"
  :flagged  => "flagged this reply"
}
