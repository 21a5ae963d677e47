// The grid of topics where an agent is trusted, with the latest comments on their replies.
import ../../share/trust { passes_needed }
import ../../src/grids { Feedback, Grid, Tile }
import ./message_parts { VerdictNote }
import ./layout { Shell }
import ./trust_meter { TrustBadge, TrustMeter }

view MyGridScreen() at "/trust" in Shell {
  live grid = await Server.grids.of_agent(none)

  <title>"My trust"</title>
  <main class="flow"><GridView title="Your send button" grid={@grid}/></main>
}

pub view GridView(title: Str, grid: Grid) {
  live earned = grid.tiles.count(tile => tile.standing is :trusted(_))

  <hgroup>
    <h1>{title}</h1>
    <p>
      <strong>"Earned in {@earned} of {grid.tiles.size.with_noun("topic", "topics")}."</strong>
      " After {passes_needed} passes in a row, replies go straight out, apart from every fourth. A returned draft starts the count again, and a flagged reply can too."
    </p>
  </hgroup>
  <ul class="tiles">
    for tile in grid.tiles { <TopicTile tile={tile}/> }
  </ul>
  <section>
    <h2>"Latest comments"</h2>
    if grid.feedback.is_empty() { <p class="empty">"No senior has left a comment yet."</p> }
    <ul class="feedback">
      for item in grid.feedback key (item.question_id, item.number) { <FeedbackItem item={item}/> }
    </ul>
  </section>
}

view TopicTile(tile: Tile) {
  <li class="card stack tile" class.earned={tile.standing is :trusted(_)}>
    <div class="row">
      <h2>{tile.topic}</h2>
      <span class="end"><TrustBadge standing={tile.standing}/></span>
    </div>
    <TrustMeter standing={tile.standing}/>
    <dl>
      <div><dt>"Held"</dt><dd>"{tile.held}"</dd></div>
      <div><dt>"Passed"</dt><dd>"{tile.passed}"</dd></div>
      <div><dt>"Returned"</dt><dd>"{tile.returned}"</dd></div>
      <div><dt>"Sent alone"</dt><dd>"{tile.sent}"</dd></div>
      <div><dt>"Flagged"</dt><dd>"{tile.flagged}"</dd></div>
    </dl>
  </li>
}

view FeedbackItem(item: Feedback) {
  <li>
    <div class="two-lines">
      <a href="/inbox/{item.question_id}">{item.subject}</a>
      <small class="muted">{item.topic}</small>
    </div>
    <VerdictNote verdict={item.verdict}/>
  </li>
}
