// The first screen.
import ../../src/topics
import ./layout { Layout }

view HomeScreen() at "/" in Layout {
  live all_topics = await Server.topics.list()

  <header>
    <h1>"How can we help?"</h1>
    <button on.click={Server.sign_out("/")}>"Sign out"</button>
  </header>
  <ul class="list">
    for topic in @all_topics { <li>{topic.name}</li> }
  </ul>
}
