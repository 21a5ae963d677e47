// A held draft, with the buttons that pass or return it.
import icons { Icon }
import extra/diff_view
import extra/prose_diff
import widgets/toasts
import ../../share/trust { passes_needed }
import ../../src/reviews
import ../../src/tickets { HeldDraft }
import ./badges { HeldBadge }
import ./comment_box { CommentBox, as_comment }
import ./message_parts { Byline }
import ./trust_meter { TrustMeter }
import ./visits { visiting }

pub view ReviewForm(held: HeldDraft, visit: visiting) {
  var comment = ""

  fn decide(is_pass: Bool) {
    note = as_comment(@comment)
    if is_pass {
      await visit.review(held.reading, seen => await Server.reviews.pass(seen, note))
      toasts.show("Passed, and sent to the customer.", kind: :success)
    } else {
      await visit.review(held.reading, seen => await Server.reviews.send_back(seen, note))
      toasts.show("Returned with your comment.")
    }

    visit.forget_typing(:review_comment)
  }

  <div class="message draft held">
    <Byline author={held.agent} at={held.submitted_at}><HeldBadge route={held.route}/></Byline>
    <p class="wording">{held.reading.text}</p>
    if held.returned_text is some(earlier) { <Changes before={earlier} after={held.reading.text}/> }
  </div>
  <form class="card" key={held.reading.number} on.submit={await decide(is_pass: false)}>
    <div class="stakes">
      <TrustMeter standing={held.standing}/>
      <p>{stakes(held)}</p>
    </div>
    <CommentBox
      text={edit @comment}
      purpose="Needed for a return, and welcome with a pass."
      on.input={visit.note_typing(:review_comment, value)}
    />
    <footer>
      <button><Icon name={icons.undo_2}/>"Return"</button>
      <button type="button" class="primary send" on.click={await decide(is_pass: true)}>
        <Icon name={icons.check}/>
        "Pass and send"
      </button>
    </footer>
  </form>
}

view Changes(before: Str, after: Str) {
  <details>
    <summary>"What's changed since it was returned"</summary>
    <diff_view.Prose before={prose_diff.from_text(before)} after={prose_diff.from_text(after)}/>
  </details>
}

// Says what the decision would do to the author's record.
fn stakes(held: HeldDraft) -> Text {
  if held.standing is :trusted(_) {
    return "{held.agent} is trusted in {held.topic}. A return would take that away."
  }

  match held.standing.after(:passed) {
    :learning(passes) =>
      "A pass makes it {passes} of {passes_needed} for {held.agent} in {held.topic}."
    :trusted(_) => "A pass earns {held.agent} the send button in {held.topic}."
  }
}
