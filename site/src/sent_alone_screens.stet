// The seniors' lists of the replies that went straight out, and each of those in its conversation.
import icons { Icon }
import extra/data_table { FilterOption, Query }
import widgets/relative_time { RelativeTime }
import widgets/tabs
import ../../src/sent_alone { CheckStatus, Row }
import ../../src/tickets
import ../../src/topics
import ./check_form { CheckPanel }
import ./layout { Shell }
import ./ticket_screen { Timeline }
import ./visits { visiting }

table title(status: CheckStatus) -> Str {
  :unchecked => "Unchecked"
  :fine      => "Fine"
  :flagged   => "Flagged"
}

table empty_text(status: CheckStatus) -> Str {
  :unchecked => "There's no reply for you to check."
  :fine      => "Replies come here once they're marked Fine."
  :flagged   => "Replies come here once they're flagged."
}

view SentAloneScreen(
  edit status: CheckStatus = :unchecked,
  edit filter: Text = "",
  edit page: Int = 1,
  edit page_size: Int = 25,
) at "/sent" in Shell {
  live agents = await Server.sent_alone.agents()
  live all_topics = await Server.topics.list()
  live found = await Server.sent_alone.list(@status, Query {
    filter: @filter,
    page: @page,
    page_size: @page_size,
  })

  live query = Query { filter: @filter, page: @page, page_size: @page_size }
  live topic_options =
    @all_topics.map(topic => FilterOption { value: topic.id, label: topic.details.name })
  live columns = [
    data_table.column("subject", "Question", sortable: false, cell_class: "wrap"),
    data_table.column(
      "agent",
      "Agent",
      sortable: false,
      options: @agents.sorted_by(it => it.label),
    ),
    data_table.column("topic", "Topic", sortable: false, options: @topic_options),
    data_table.column("sent_at", "Sent", sortable: false),
  ]
  live table = data_table.table(
    @found.rows,
    row => "{row.question_id}/{row.number}",
    @columns,
    @query,
    server_total: @found.total,
    is_loading: @found.query != @query,
    on.query: (@filter, @page, @page_size) = (value.filter, value.page, value.page_size),
  )

  <title>"Sent alone"</title>
  <main class="flow">
    <header>
      <hgroup>
        <h1>"Sent alone"</h1>
        <p>"Your colleagues' replies that went straight to the customer."</p>
      </hgroup>
      <div class="row">
        <data_table.Filter table={@table} field="agent"/>
        <data_table.Filter table={@table} field="topic"/>
      </div>
    </header>
    <tabs.Tabs
      id="statuses"
      aria-label="Checks"
      items={CheckStatus.all}
      selected={@status}
      on.select={(@status, @page) = (value, 1)}
    >
      view label(item) { {title(item)} }
    </tabs.Tabs>
    <tabs.Panel id="statuses" class="stack">
      // The table's own line would suggest other words, and there's no search here.
      if @found.total == 0 and @found.query.is_filtered() {
        <div class="empty">
          <p>"No reply in this tab matches those filters."</p>
          <button on.click={(@filter, @page) = ("", 1)}>"Clear filters"</button>
        </div>
      } else {
        <data_table.Table table={@table} label="Replies" empty={empty_text(@status)}>
          view cell(row, field) {
            <Cell row={row} field={field} status={@status} query={@query}/>
          }
        </data_table.Table>
      }
      if @found.total > 0 { <data_table.Footer table={@table}/> }
    </tabs.Panel>
  </main>
}

view Cell(row: Row, field: Str, status: CheckStatus, query: Query) {
  match field {
    "subject" => <a
      class="row-link"
      href="/sent/{row.question_id}/{row.number}?status={status.name}&filter={query.filter}&page={query.page}&page_size={query.page_size}#chosen"
    >
      {row.subject}
    </a>
    "agent" => "{row.agent}"
    "topic" => "{row.topic}"
    else => <RelativeTime class="muted" at={row.sent_at} is_past={true}/>
  }
}

// The last four parameters lead back to the same place in the list.
view SentReplyScreen(
  id: Text,
  number: Int,
  status: CheckStatus = :unchecked,
  filter: Text = "",
  page: Int = 1,
  page_size: Int = 25,
) at "/sent/{id}/{number}" in Shell {
  live ticket = await Server.tickets.open(id)
  live visit = visiting("/sent/{id}/{number}", visits.of_ticket(@ticket))

  <title>{@ticket.summary.subject}</title>
  <main class="flow narrow">
    <a
      class="back"
      href="/sent?status={status.name}&filter={filter}&page={page}&page_size={page_size}"
    >
      <Icon name={icons.arrow_left}/>"Back to Sent alone"
    </a>
    <hgroup>
      <h1><a href="/inbox/{id}">{@ticket.summary.subject}</a></h1>
      <p>"{@ticket.summary.customer} · {@ticket.summary.topic}"</p>
    </hgroup>
    <Timeline entries={@ticket.entries} chosen_number={number}>
      view actions(entry) {
        <CheckPanel entry={entry} visit={@visit} is_chosen={entry.sent?.number == number}/>
      }
    </Timeline>
  </main>
}
