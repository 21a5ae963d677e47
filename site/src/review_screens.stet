// The seniors' queue of held drafts, with the one that's open beside it.
import icons { Icon }
import router
import widgets/relative_time { RelativeTime }
import ../../src/reviews { QueueEntry, Reading }
import ../../src/tickets
import ./layout { Shell }
import ./review_form { ReviewForm }
import ./ticket_screen { Timeline }
import ./visits { visiting }

pub fn review_link(reading: Reading) -> Href { "/review/{reading.question_id}/{reading.number}" }

view ReviewDesk(children: view()) in Shell {
  live queue = await Server.reviews.queue()

  <title>"Review"</title>
  <main class="review-desk" class.reading={router.segments().size > 1}>
    <section class="stack">
      <hgroup>
        <h1>"Review"</h1>
        <p>"{@queue.size.with_noun("draft is", "drafts are")} waiting for you."</p>
      </hgroup>
      <ol class="queue">
        for entry in @queue key entry.reading.question_id { <QueueRow entry={entry}/> }
      </ol>
    </section>
    <article class="stack">children()</article>
  </main>
}

view QueueRow(entry: QueueEntry) {
  live is_open = router.segments().get(1) == entry.reading.question_id

  <li>
    <a href={review_link(entry.reading)} aria-current={if @is_open { "true" }}>
      <strong>{entry.subject}</strong>
      <small class="muted">
        <span>"{entry.agent} · {entry.topic}"</span>
        " · "
        <RelativeTime at={entry.submitted_at} is_past={true}/>
      </small>
      if entry.route is :spot_check { <span class="badge warning">"Spot check"</span> }
    </a>
  </li>
}

view ReviewStart() at "/review" in ReviewDesk { <WhatsNext/> }

// The address names one draft, so a later rewrite never takes its place under the Pass button.
view ReviewScreen(id: Text, number: Int) at "/review/{id}/{number}" in ReviewDesk {
  live ticket = await Server.tickets.open(id)
  live visit = visiting("/review/{id}/{number}", visits.of_ticket(@ticket))

  <hgroup>
    <h2><a href="/inbox/{id}">{@ticket.summary.subject}</a></h2>
    <p>"{@ticket.summary.customer} · {@ticket.summary.topic}"</p>
  </hgroup>
  <Timeline entries={@ticket.entries}/>
  if @ticket.held is some(held) and held.may_review and held.reading.number == number {
    <ReviewForm held={held} visit={@visit}/>
  } else {
    <WhatsNext/>
  }
}

view WhatsNext() {
  live queue = Server.reviews.queue()

  entries = @queue else return

  <div class="empty">
    if entries.first() is some(next) {
      <Icon name={icons.clipboard_check}/>
      <p>"{next.agent}'s draft has waited longest."</p>
      <a class="button primary" href={review_link(next.reading)}>"Read the next draft"</a>
    } else {
      <Icon name={icons.coffee}/>
      <p>"You're all caught up."</p>
    }
  </div>
}
