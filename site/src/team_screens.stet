// What seniors see of everyone's progress.
import avatar { Avatar }
import icons { Icon }
import extra/data_table { Query }
import ../../src/grids { Colleague, Team }
import ../../src/topics
import ./grid_screen { GridView }
import ./layout { Shell }
import ./searches { without_blank_search }
import ./trust_meter { SmallMeter }

view TeamScreen() at "/team" in Shell {
  live team = await Server.grids.team()
  live all_topics = await Server.topics.list()
  live topic_columns = @all_topics
    .filter(topic => not topic.is_retired)
    .map(topic => data_table.column(topic.id, topic.details.name, has_data: false))
  live columns = [data_table.column("name", "Agent")] + @topic_columns
  var query = Query {}
  live table = data_table.table(
    @team.agents,
    agent => agent.id,
    @columns,
    @query,
    default_sort: "name",
    on.query: @query = without_blank_search(value),
  )

  <title>"Team"</title>
  <main class="flow">
    <header>
      <hgroup>
        <h1>"Team"</h1>
        <p>"Who may answer alone, and how many passes in a row the others have."</p>
      </hgroup>
      <div><data_table.Search table={@table}/></div>
    </header>
    <data_table.Table table={@table} label="Team" class="pin-first" cards={false}>
      view cell(agent, field) { <Cell team={@team} agent={agent} field={field}/> }
    </data_table.Table>
    <data_table.Footer table={@table}/>
  </main>
}

view Cell(team: Team, agent: Colleague, field: Str) {
  if team.standings.get(agent.id)?.get(field) is some(standing) {
    <SmallMeter standing={standing}/>
  } else {
    <span class="route">
      <Avatar name={agent.name}/>
      <a class="row-link" href="/team/{agent.id}">{agent.name}</a>
    </span>
  }
}

view ColleagueScreen(id: Text) at "/team/{id}" in Shell {
  live grid = await Server.grids.of_agent(id)

  <title>{@grid.agent}</title>
  <main class="flow">
    <a class="back" href="/team"><Icon name={icons.arrow_left}/>"Back to the team"</a>
    <GridView title="{@grid.agent}'s send button" grid={@grid}/>
  </main>
}
