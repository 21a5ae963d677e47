// The desk's first screen, which lists the questions.
import extra/data_table { Query }
import widgets/relative_time { RelativeTime }
import widgets/tabs
import ../../src/inbox { Counts, Folder, Row }
import ./badges { Count, RouteLabel, StageBadge }
import ./layout { Shell }

table empty_text(folder: Folder) -> Str {
  :to_answer => "Nothing needs a reply right now."
  :mine      => "You aren't working on anything. Pick a question from To answer."
  :in_review => "No customer is waiting on a review."
  :answered  => "Questions come here once they have a reply."
  :closed    => "No question has been closed yet."
}

view InboxScreen(
  edit folder: Folder = :to_answer,
  edit search: Text = "",
  edit page: Int = 1,
  edit page_size: Int = 25,
) at "/inbox" in Shell {
  live counts = await Server.inbox.counts()
  live found =
    await Server.inbox.list(@folder, Query { search: @search, page: @page, page_size: @page_size })
  live query = Query { search: @search, page: @page, page_size: @page_size }
  live columns = [
    data_table.column("subject", "Question", sortable: false, cell_class: "wrap"),
    data_table.column("topic", "Topic", sortable: false),
    data_table.column("route", "Your reply", sortable: false),
    data_table.column("stage", "Status", sortable: false, cell_class: "card-top"),
    data_table.column("assignee", "Agent", sortable: false),
    data_table.column("since", "Since", sortable: false),
  ]
  live table = data_table.table(
    @found.rows,
    row => row.id,
    @columns,
    @query,
    server_total: @found.total,
    is_loading: @found.query != @query,
    on.query: (@search, @page, @page_size) = (value.search, value.page, value.page_size),
  )

  <title>"Inbox"</title>
  <main class="flow">
    <header>
      <h1>"Inbox"</h1>
      <div><data_table.Search table={@table}/></div>
    </header>
    <tabs.Tabs
      id="folders"
      aria-label="Folders"
      items={Folder.all}
      selected={@folder}
      on.select={(@folder, @page) = (value, 1)}
    >
      view label(item) { <FolderLabel folder={item} counts={@counts}/> }
    </tabs.Tabs>
    <tabs.Panel id="folders" class="stack">
      <data_table.Table table={@table} label="Questions" empty={empty_text(@folder)}>
        view cell(row, field) { <Cell row={row} field={field}/> }
      </data_table.Table>
      if @found.total > 0 { <data_table.Footer table={@table}/> }
    </tabs.Panel>
  </main>
}

view FolderLabel(folder: Folder, counts: Counts) {
  match folder {
    :to_answer => { "To answer " <Count number={counts.to_answer}/> }
    :mine => { "Mine " <Count number={counts.mine}/> }
    :in_review => { "In review " <Count number={counts.in_review}/> }
    :answered => "Answered"
    :closed => "Closed"
  }
}

view Cell(row: Row, field: Str) {
  match field {
    "subject" => <div class="two-lines">
      <a class="row-link" href="/inbox/{row.id}">{row.subject}</a>
      <small class="muted">{row.customer}</small>
    </div>
    "topic" => "{row.topic}"
    "route" => if row.stage is :needs_reply | :returned | :correction_owed {
      <RouteLabel route={row.route}/>
    }
    "stage" => <StageBadge stage={row.stage}/>
    "assignee" => "{row.assignee}"
    else => <RelativeTime class="muted" at={row.since} is_past={true}/>
  }
}
