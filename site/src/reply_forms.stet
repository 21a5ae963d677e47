// Where an agent writes a reply, or rewords one that's held.
import calls { Edit }
import editing { Draft }
import icons { Icon }
import widgets/toasts
import ../../share/text_limits { NewWording, SavedWording }
import ../../share/trust { Route }
import ../../src/replies
import ../../src/tickets { HeldDraft, Ticket }
import ./badges { HeldBadge }
import ./message_parts { Byline }
import ./review_screens { review_link }
import ./visits { visiting }

table forecast(route: Route) -> Str {
  :review       => "A senior will read this before the customer does."
  :spot_check   => "This is a fourth reply, so a senior will read it first."
  :straight_out => "You're trusted here. This goes straight to the customer."
}

table receipt(route: Route) -> Str {
  :review       => "Your draft is waiting for a senior."
  :spot_check   => "Your reply is being held for a spot check."
  :straight_out => "Your reply has gone to the customer."
}

// This stays when a colleague gets there first, so that what's been typed isn't lost.
pub view ReplyForm(ticket: Ticket, warning: Text?, visit: visiting) {
  live route = ticket.my_standing.route()
  live obstacle = obstacle_to_replying(ticket)

  fn send(text: NewWording) {
    taken = await visit.act(seen => await Server.replies.submit(seen, text))
    visit.forget_typing(:reply)
    toasts.show(receipt(taken), kind: if taken is :straight_out { :success } else { :info })
  }

  // allow(unchecked-edit): a rewrite starts from the returned text, and doesn't replace it
  <form
    class="card"
    key={ticket.summary.id}
    on.submit={
      await send(form)
      form.reset()
    }
  >
    if ticket.is_closed {
      <p class="muted">"This question stays closed, but the customer will get your correction."</p>
    }
    if @obstacle is some(reason) { <p class="alert warning">{reason}</p> }
    if warning is some(text) { <p class="alert warning">{text}</p> }
    <div>
      <label>
        "Your reply"
        <textarea
          name="text"
          value={ticket.text_to_rewrite else ""}
          required
          on.input={visit.note_typing(:reply, value)}
        ></textarea>
      </label>
    </div>
    <SignatureNote signature={ticket.my_signature}/>
    <div class="row">
      if warning is none { <small class="muted">{forecast(@route)}</small> }
      <button
        class="primary end"
        class.send={@route is :straight_out}
        disabled={@obstacle is not none}
      >
        match @route {
          :review => { <Icon name={icons.lock}/> "Submit for review" }
          :spot_check => { <Icon name={icons.eye}/> "Submit for a spot check" }
          :straight_out => { <Icon name={icons.send}/> "Send" }
        }
      </button>
    </div>
  </form>
}

fn obstacle_to_replying(ticket: Ticket) -> Text? {
  if ticket.summary.stage is :in_review { return "A colleague's draft is waiting for review." }
  if ticket.is_mine or ticket.placement.assignee_id is none { return none }
  "{ticket.summary.assignee} is working on this. Take it over if you want to reply."
}

// Whoever may read a held draft either wrote it, or may review it.
pub view HeldCard(held: HeldDraft, my_signature: Text?, warning: Text?, visit: visiting) {
  var is_editing = false

  <div class="message draft held" tabindex="-1">
    <Byline author={held.agent} at={held.submitted_at}><HeldBadge route={held.route}/></Byline>
    if warning is some(text) { <p class="alert warning">{text}</p> }
    if @is_editing {
      <RewordForm
        held={held}
        signature={my_signature}
        visit={visit}
        on.close={@is_editing = false}
      />
    } else {
      <p class="wording">{held.reading.text}</p>
      <div class="row">
        <small class="muted">"The customer won't see this unless a senior passes it."</small>
        if held.may_review {
          <a class="button primary end" href={review_link(held.reading)}>"Review this draft"</a>
        } else {
          <button class="end" on.click={@is_editing = true}>
            <Icon name={icons.pencil}/>"Reword"
          </button>
        }
      </div>
    }
  </div>
}

view RewordForm(held: HeldDraft, signature: Text?, visit: visiting, on.close) {
  var draft = Draft.of(held.typed)

  fn save(change: Edit<SavedWording>) {
    await visit.act(seen => await Server.replies.reword(seen, held.reading.number, change))
    close()
  }

  fn close() {
    visit.forget_typing(:rewording)
    on.close()
  }

  <form edits={edit @draft} key={held.reading.number} on.submit={await save(form)}>
    <fieldset name="text">
      <textarea
        aria-label="Your draft"
        value={edit @draft}
        required
        autofocus
        on.input={visit.note_typing(:rewording, value)}
      ></textarea>
    </fieldset>
    <SignatureNote signature={signature}/>
    <footer>
      <button type="button" on.click={close()}>"Cancel"</button>
      <button class="primary">"Save draft"</button>
    </footer>
  </form>
}

// What the desk will add to the words in the box above.
view SignatureNote(signature: Text?) {
  text = signature else return

  <div class="signature">
    <p class="wording muted">{text}</p>
    <small><a href="/account">"Change your signature"</a></small>
  </div>
}
