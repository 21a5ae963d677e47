// Where a senior checks a reply that went straight out, or drops its correction.
import icons { Icon }
import widgets/toasts
import ../../share/trust { passes_needed }
import ../../src/checks
import ../../src/tickets { Entry, SentReply }
import ./comment_box { CommentBox, as_comment }
import ./visits { TextBox, visiting }

// This goes below a message, and draws nothing unless the user may check that.
pub view CheckPanel(entry: Entry, visit: visiting, is_chosen: Bool = false) {
  var is_open = is_chosen and entry.verdict is none
  var comment = ""
  var is_correction_owed = true
  live box = TextBox.check_comment(entry.line.position)

  fn close() {
    visit.forget_typing(@box)
    @is_open = false
  }

  fn decide(number: Int, is_fine: Bool) {
    note = as_comment(@comment)
    if is_fine {
      await visit.act(seen => await Server.checks.mark_fine(seen, number, note))
      toasts.show("Marked Fine.", kind: :success)
    } else {
      await visit.act(seen => await Server.checks.flag(seen, number, note, @is_correction_owed))
      toasts.show("Flagged with your comment.")
    }

    close()
  }

  sent = entry.sent else return

  if not sent.may_check { return }
  if entry.verdict is some(verdict) {
    if @is_open {
      <p class="alert warning">"{verdict.reviewer} checked this reply first."</p>
    }
    if sent.is_correction_owed {
      <div class="row">
        <button
          class="small end"
          on.click={await visit.act(seen => await Server.checks.drop_correction(seen, sent.number))}
        >
          "Drop the correction"
        </button>
      </div>
    }
  } else if @is_open {
    <form class="card" key={sent.number} on.submit={await decide(sent.number, is_fine: false)}>
      <p class="stakes">{stakes(entry.line.author, sent)}</p>
      <CommentBox
        text={edit @comment}
        purpose="Needed for a flag, and welcome with Fine."
        on.input={visit.note_typing(@box, value)}
        autofocus
      />
      <label>
        <input type="checkbox" checked={edit @is_correction_owed}/>
        "If it's flagged, the customer is owed a correction"
      </label>
      <footer>
        <button type="button" class="ghost" on.click={close()}>"Cancel"</button>
        <button><Icon name={icons.flag}/>"Flag"</button>
        <button type="button" class="primary" on.click={await decide(sent.number, is_fine: true)}>
          <Icon name={icons.check}/>
          "Mark Fine"
        </button>
      </footer>
    </form>
  } else {
    <div class="row">
      <small class="muted">"This went straight out."</small>
      <button class="small end" on.click={@is_open = true}>"Check this reply"</button>
    </div>
  }
}

// Says what a flag would do to the author's record.
fn stakes(agent: Str, sent: SentReply) -> Text {
  if sent.would_flag_end_trust {
    return "A flag puts {agent} back to 0 of {passes_needed} in {sent.topic}."
  }

  "With a flag, {agent}'s standing in {sent.topic} stays. Their count has already started again since this was sent."
}
