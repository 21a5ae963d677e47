// The small labels that the desk's screens share.
import icons { Icon }
import ../../share/trust { Route }
import ../../src/inbox { Stage }

pub view StageBadge(stage: Stage) {
  match stage {
    :needs_reply => <span class="stage badge primary">"Needs a reply"</span>
    :returned => <span class="stage badge danger">"Returned"</span>
    :correction_owed => <span class="stage badge danger">"Correction owed"</span>
    :in_review => <span class="stage badge warning">"In review"</span>
    :answered => <span class="stage badge success">"Answered"</span>
    :closed => <span class="stage badge">"Closed"</span>
  }
}

pub view RouteLabel(route: Route) {
  match route {
    :review => <span class="route muted"><Icon name={icons.lock}/>"Will be held"</span>
    :spot_check => <span class="route warning"><Icon name={icons.eye}/>"Will be spot-checked"</span>
    :straight_out => <span class="route success"><Icon name={icons.send}/>"Goes straight out"</span>
  }
}

pub view HeldBadge(route: Route) {
  <span class="badge warning end">
    if route is :spot_check { "Held for a spot check" } else { "Held for review" }
  </span>
}

// Draws nothing for 0.
pub view Count(number: Int) {
  if number > 0 { <span class="count">"{number}"</span> }
}
