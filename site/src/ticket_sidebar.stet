// What's beside a ticket: the agent's standing in its topic, and who is working on it.
import calls
import icons { Icon }
import widgets/menus
import ../../src/tickets { Ticket }
import ../../src/topics
import ../../src/triage
import ./trust_meter { TrustBadge, TrustMeter }
import ./visits { visiting }

pub view TicketSidebar(ticket: Ticket, visit: visiting) {
  <aside class="stack">
    <div class="card stack">
      <div class="row">
        <h2>"You in {ticket.summary.topic}"</h2>
        <span class="end"><TrustBadge standing={ticket.my_standing}/></span>
      </div>
      <TrustMeter standing={ticket.my_standing}/>
    </div>
    if ticket.summary.stage is not :closed {
      <div class="card stack triage">
        <Assignment ticket={ticket}/>
        if ticket.may_triage and not ticket.is_closed {
          <SeniorsButtons ticket={ticket} visit={visit}/>
        }
      </div>
    }
  </aside>
}

view Assignment(ticket: Ticket) {
  live decision = calls.deciding_on(ticket.placement)

  if ticket.is_mine {
    <h2>"You're working on this"</h2>
    <button on.click={await Server.triage.hand_back(ticket.summary.id)}>"Hand it back"</button>
  } else if ticket.placement.assignee_id is none {
    <h2>"Nobody has this yet"</h2>
    <button on.click={await Server.triage.take_on(@decision.seen)}>"Take it on"</button>
  } else {
    <h2>"{ticket.summary.assignee} has this"</h2>
    <button on.click={await Server.triage.take_on(@decision.seen)}>"Take it over"</button>
  }
}

view SeniorsButtons(ticket: Ticket, visit: visiting) {
  live all_topics = Server.topics.list()
  live moving = calls.deciding_on(ticket.placement)

  <menus.Menu>
    view label() { "Move to a topic" <Icon name={icons.chevron_down}/> }
    for topic in @all_topics else [] if not topic.is_retired {
      <menus.RadioItem
        checked={topic.id == ticket.placement.topic_id}
        on.click={Server.triage.move_to(@moving.seen, topic.id)}
      >
        {topic.details.name}
      </menus.RadioItem>
    }
  </menus.Menu>
  <button on.click={await visit.act(seen => await Server.triage.close(seen))}>
    "Close the question"
  </button>
}
