// One question, as the desk sees it.
import icons { Icon }
import ../../src/replies
import ../../src/tickets { Entry, ReturnedDraft }
import ./badges { StageBadge }
import ./check_form { CheckPanel }
import ./message_parts { Byline, MessageCard, VerdictNote }
import ./layout { Shell }
import ./reply_forms { HeldCard, ReplyForm }
import ./ticket_sidebar { TicketSidebar }
import ./visits { visiting }

view TicketScreen(id: Text) at "/inbox/{id}" in Shell {
  live ticket = await Server.tickets.open(id)
  live warning = await Server.replies.warning(id)
  live summary = @ticket.summary
  live visit = visiting("/inbox/{id}", visits.of_ticket(@ticket))

  <title>{@summary.subject}</title>
  <main class="flow">
    <a class="back" href="/inbox"><Icon name={icons.arrow_left}/>"Back to the inbox"</a>
    <hgroup>
      <h1>{@summary.subject}</h1>
      <p class="row">
        "{@summary.customer} · {@summary.topic}" <StageBadge stage={@summary.stage}/>
      </p>
    </hgroup>
    <div class="ticket">
      <div class="stack">
        <Timeline entries={@ticket.entries}>
          view actions(entry) { <CheckPanel entry={entry} visit={@visit}/> }
        </Timeline>
        if @ticket.held is some(held) {
          <HeldCard
            held={held}
            my_signature={@ticket.my_signature}
            warning={@warning}
            visit={@visit}
            key={held.reading.number}
          />
        } else if @summary.stage is :closed {
          <p class="empty">"This question is closed. It reopens if the customer writes again."</p>
        } else {
          <ReplyForm ticket={@ticket} warning={@warning} visit={@visit}/>
        }
      </div>
      <TicketSidebar ticket={@ticket} visit={@visit}/>
    </div>
  </main>
}

// `actions` is drawn at the foot of each message. The reply with `chosen_number` stands out.
pub view Timeline(
  entries: List<Entry>,
  chosen_number: Int? = none,
  actions: view(Entry) = view(_entry) {},
) {
  <ol class="conversation">
    for entry in entries key entry.line.position {
      is_chosen = entry.sent is some(sent) and sent.number == chosen_number
      <MessageCard line={entry.line} id={if is_chosen { "chosen" }}>
        if entry.verdict is some(verdict) { <VerdictNote verdict={verdict}/> }
        if entry.sent?.is_correction_owed == true {
          <small class="owed danger">"The customer is owed a correction of this."</small>
        }
        actions(entry)
      </MessageCard>
      for draft in entry.returned { <ReturnedCard draft={draft}/> }
    }
  </ol>
}

view ReturnedCard(draft: ReturnedDraft) {
  <li class="message draft">
    <Byline author={draft.agent} at={draft.submitted_at}>
      <span class="badge end">"Never sent"</span>
    </Byline>
    <p class="wording muted">{draft.text}</p>
    <VerdictNote verdict={draft.verdict}/>
  </li>
}
