// A customer's first screen, where they ask a question and find their earlier ones.
import router
import widgets/relative_time { RelativeTime }
import ../../src/questions { Summary }
import ../../src/topics { Topic }
import ./layout { Field, Shell }
import ./question_screen { StatusBadge }

view AskScreen() at "/questions" in Shell {
  live all_topics = await Server.topics.list()
  live asked = await Server.questions.mine()

  <main class="flow">
    <hgroup>
      <h1>"How can we help?"</h1>
      <p>"Send us a question, and one of our team will answer it here."</p>
    </hgroup>
    if not @asked.is_empty() {
      <p class="narrow-only"><a href="#asked">"See your earlier questions"</a></p>
    }
    <div class="columns home">
      <AskForm open_topics={@all_topics.filter(topic => not topic.is_retired)}/>
      <div class="stack">
        <h2 id="asked">"Your questions"</h2>
        if @asked.is_empty() { <p class="empty">"You haven't asked anything yet."</p> }
        <ul class="list">
          for question in @asked { <QuestionRow question={question}/> }
        </ul>
      </div>
    </div>
  </main>
}

view AskForm(open_topics: List<Topic>) {
  <form
    class="card"
    key={1}
    on.submit={
      id = await Server.questions.ask(form)
      router.push("/questions/{id}")
    }
  >
    <fieldset class="topic-choices">
      <legend>"What's it about?"</legend>
      for topic in open_topics {
        <label>
          <input type="radio" name="topic_id" value={topic.id} required/>
          <span>{topic.details.name}<small>{topic.details.hint}</small></span>
        </label>
      }
    </fieldset>
    <Field label="Subject" name="subject" required autocomplete="off"/>
    <div><label>"Your question" <textarea name="text" required></textarea></label></div>
    <button class="primary">"Send question"</button>
  </form>
}

view QuestionRow(question: Summary) {
  <li>
    <div>
      <a href="/questions/{question.id}">{question.subject}</a>
      <small>"{question.topic} · " <RelativeTime at={question.since} is_past={true}/></small>
    </div>
    <StatusBadge status={question.status}/>
  </li>
}
