// The first screen.
import ../../src/topics
import ./layout { Shell }

view HomeScreen() at "/" in Shell {
  live all_topics = await Server.topics.list()

  <main class="flow">
    <h1>"How can we help?"</h1>
    <ul class="list">
      for topic in @all_topics { <li>{topic.details.name}</li> }
    </ul>
  </main>
}
