// Where seniors look after the topics.
import editing { Draft }
import ../../src/account
import ../../src/topics { Topic }
import ./layout { Field, Shell }

view TopicsScreen() at "/topics" in Shell {
  live me = await Server.account.me()
  live all_topics = await Server.topics.list()

  <title>"Topics"</title>
  <main class="flow">
    <hgroup>
      <h1>"Topics"</h1>
      <p>"Agents earn trust in each one separately. A retired topic takes no new questions."</p>
    </hgroup>
    <ul class="list">
      for topic in @all_topics { <TopicRow topic={topic} may_edit={@me.is_senior}/> }
    </ul>
    if @me.is_senior { <NewTopicForm/> }
  </main>
}

view TopicRow(topic: Topic, may_edit: Bool) {
  live name = topic.details.name
  live verb = if topic.is_retired { "Bring back" } else { "Retire" }
  var is_editing = false

  <li tabindex="-1">
    if @is_editing {
      <TopicEditor topic={topic} on.close={@is_editing = false}/>
    } else {
      <div><strong>{@name}</strong><small>{topic.details.hint}</small></div>
      if topic.is_retired { <span class="badge">"Retired"</span> }
      if may_edit {
        <button class="ghost" aria-label="Edit {@name}" on.click={@is_editing = true}>
          "Edit"
        </button>
        <button
          class="ghost"
          aria-label="{@verb} {@name}"
          on.click={await Server.topics.set_retired(topic.id, not topic.is_retired)}
        >
          {@verb}
        </button>
      }
    }
  </li>
}

view TopicEditor(topic: Topic, on.close) {
  var draft = Draft.of(topic.details)

  <form
    class="topic-form"
    edits={edit @draft}
    key={topic.id}
    on.submit={
      await Server.topics.update(topic.id, form)
      on.close()
    }
  >
    <Field label="Name" value={edit @draft.name} required autofocus/>
    <Field label="Hint" value={edit @draft.hint}/>
    <button class="primary">"Save"</button>
    <button type="button" on.click={on.close()}>"Cancel"</button>
  </form>
}

view NewTopicForm() {
  <form
    class="card topic-form"
    on.submit={
      await Server.topics.add(form)
      form.reset()
    }
  >
    <Field label="New topic" name="name" required autocomplete="off"/>
    <Field label="A hint for customers" name="hint" autocomplete="off"/>
    <button class="primary">"Add topic"</button>
  </form>
}
