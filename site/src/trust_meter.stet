// An agent's standing in one topic, as a picture and in words.
import icons { Icon }
import ../../share/trust { passes_needed, sends_between_checks, Standing }

// While they're learning, this has a step for each pass that they need. Once they're trusted, it
// has one for each reply up to the next spot check.
pub view TrustMeter(standing: Standing) {
  <div class="trust-meter" class.trusted={standing is :trusted(_)}>
    <div class="steps" aria-hidden="true">
      match standing {
        :learning(passes) => for step in 0..passes_needed {
          <span class.done={step < passes}>
            if step < passes { <Icon name={icons.check}/> } else { "{step + 1}" }
          </span>
        }
        :trusted(sends) => {
          for step in 0..sends_between_checks {
            <span class.done={step < sends} class.next={step == sends}>
              <Icon name={icons.send}/>
            </span>
          }
          <span class="check" class.next={sends == sends_between_checks}>
            <Icon name={icons.eye}/>
          </span>
        }
      }
    </div>
    <p class="progress">{describe(standing)}</p>
  </div>
}

fn describe(standing: Standing) -> Text {
  match standing {
    :learning(passes) => "{passes} of {passes_needed} passes in a row"
    :trusted(sends) if sends < sends_between_checks => {
      "{(sends_between_checks - sends).with_noun("reply", "replies")} before the next spot check"
    }
    :trusted(_) => "The next reply is a spot check"
  }
}

pub view TrustBadge(standing: Standing) {
  if standing is :trusted(_) {
    <span class="badge success"><Icon name={icons.send}/>"Trusted"</span>
  } else {
    <span class="badge"><Icon name={icons.lock}/>"Learning"</span>
  }
}

// For a cell in a table.
pub view SmallMeter(standing: Standing) {
  if standing is :learning(passes) {
    <span class="dots">
      for step in 0..passes_needed { <i class.done={step < passes}></i> }
      <small class="muted">"{passes} of {passes_needed}"</small>
    </span>
  } else {
    <TrustBadge standing={standing}/>
  }
}
