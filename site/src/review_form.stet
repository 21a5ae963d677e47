// A held draft, with the buttons that pass or return it.
import calls
import icons { Icon }
import extra/diff_view
import extra/prose_diff
import widgets/toasts
import ../../share/trust { passes_needed }
import ../../src/reviews { Comment }
import ../../src/tickets { HeldDraft }
import ./badges { HeldBadge }
import ./message_parts { Byline }
import ./trust_meter { TrustMeter }

pub view ReviewForm(held: HeldDraft) {
  // If the wording changes while this is open, the next press is stopped.
  live decision = calls.deciding_on(held.reading)
  var comment = ""

  fn decide(is_pass: Bool) {
    note = Comment.of(@comment)
      else fail calls.invalid("Keep the comment to 2,000 characters.", field: "comment")
    if is_pass {
      await Server.reviews.pass(@decision.seen, note)
      toasts.show("Passed, and sent to the customer.", kind: :success)
    } else {
      await Server.reviews.send_back(@decision.seen, note)
      toasts.show("Returned with your comment.")
    }
  }

  <div class="message draft held">
    <Byline author={held.agent} at={held.submitted_at}><HeldBadge route={held.route}/></Byline>
    <p class="wording">{held.reading.text}</p>
    if held.returned_text is some(earlier) { <Changes before={earlier} after={held.reading.text}/> }
  </div>
  <form class="card" key={held.reading.number} on.submit={await decide(is_pass: false)}>
    <div class="stakes">
      <TrustMeter standing={held.standing}/>
      <p>{stakes(held)}</p>
    </div>
    <div>
      <label>
        "Private comment"
        <textarea
          name="comment"
          placeholder="Needed for a return, and welcome with a pass. The customer never sees it."
          value={edit @comment}
        ></textarea>
      </label>
    </div>
    <footer>
      <button><Icon name={icons.undo_2}/>"Return"</button>
      <button type="button" class="primary send" on.click={await decide(is_pass: true)}>
        <Icon name={icons.check}/>
        "Pass and send"
      </button>
    </footer>
  </form>
}

view Changes(before: Str, after: Str) {
  <details>
    <summary>"What's changed since it was returned"</summary>
    <diff_view.Prose before={prose_diff.from_text(before)} after={prose_diff.from_text(after)}/>
  </details>
}

// Says what the decision would do to the author's record.
fn stakes(held: HeldDraft) -> Text {
  if held.standing is :trusted(_) {
    return "{held.agent} is trusted in {held.topic}. A return would take that away."
  }

  match held.standing.after(:passed) {
    :learning(passes) =>
      "A pass makes it {passes} of {passes_needed} for {held.agent} in {held.topic}."
    :trusted(_) => "A pass earns {held.agent} the send button in {held.topic}."
  }
}
