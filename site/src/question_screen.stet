// One question, as its customer sees it.
import icons { Icon }
import ../../src/questions { Status }
import ./message_parts { MessageCard }
import ./layout { Shell }
import ./visits { visiting }

view QuestionScreen(id: Text) at "/questions/{id}" in Shell {
  live thread = await Server.questions.thread(id)
  live summary = @thread.summary
  live visit = visiting("/questions/{id}", visits.of_thread(@thread))

  <title>{@summary.subject}</title>
  <main class="flow narrow">
    <a class="back" href="/questions"><Icon name={icons.arrow_left}/>"Your questions"</a>
    <hgroup>
      <h1>{@summary.subject}</h1>
      <p class="row">{@summary.topic} <StatusBadge status={@summary.status}/></p>
    </hgroup>
    <ol class="conversation">
      for line in @thread.lines { <MessageCard line={line}/> }
    </ol>
    <form
      class="follow-up"
      key={id}
      on.submit={
        await Server.questions.follow_up(id, form)
        @visit.forget_typing(:follow_up)
        form.reset()
      }
    >
      <div>
        <label>
          "Add a message"
          <textarea
            name="text"
            required
            on.input={@visit.note_typing(:follow_up, value)}
          ></textarea>
        </label>
      </div>
      <footer>
        if @summary.status is not :closed {
          <button
            type="button"
            on.click={await @visit.act(seen => await Server.questions.close(seen))}
          >
            <Icon name={icons.check}/>
            "This is solved"
          </button>
        }
        <button class="primary">
          if @summary.status is :closed { "Send and reopen" } else { "Send" }
        </button>
      </footer>
    </form>
  </main>
}

pub view StatusBadge(status: Status) {
  match status {
    :waiting => <span class="badge primary">"With our team"</span>
    :answered => <span class="badge success">"Answered"</span>
    :closed => <span class="badge">"Closed"</span>
  }
}
