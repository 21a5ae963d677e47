import tasks
import server/scenarios { TestClient }
import ./account { joined }
import ./main { play }
import ./people { invited }
import ./questions { asked, having_read, replies_seen, status_seen }
import ./roles { Role }

// Replies to a question that has only its first message.
pub fn submitted(agent: TestClient, id: Str, text: Wording = "Of course.") -> Route {
  agent.send(Server.replies.submit(having_read(id, 1), text))
}

test "a first reply is held, whatever its author's rank" with scenarios {
  role = each(Role.agent, Role.senior, Role.admin)
  play(() => {
    (cy, ann) = (joined("cy"), invited("ann", role).0)
    id = asked(cy)
    expect submitted(ann, id) is :review
    expect replies_seen(cy, id).is_empty() and status_seen(cy, id) is :waiting
  })
}

test "a customer can't reply, and nobody answers their own question" with scenarios {
  play(() => {
    (cy, ann) = (joined("cy"), invited("ann", :agent).0)
    expect submitted(cy, asked(cy)) fails e and e.kind is :forbidden
    expect submitted(ann, asked(ann)) fails e and e.message.contains("your own question")
  })
}

test "a reply is refused if the customer has since written or closed the question" with scenarios {
  play(() => {
    (cy, ann) = (joined("cy"), invited("ann", :agent).0)
    (added_to, closed) = (asked(cy), asked(cy))
    cy.send(Server.questions.follow_up(added_to, "One more thing."))
    cy.send(Server.questions.close(having_read(closed, 1)))
    expect submitted(ann, added_to) fails e and e.message.contains("a new message")
    expect submitted(ann, closed) fails e and e.message == "This question has been closed."
  })
}

test "of three agents who reply at once, one has their draft held" with scenarios {
  play(() => {
    id = asked(joined("cy"))
    agents = ["ann", "bo", "di"].map(name => invited(name, :agent).0)
    replying = Server.replies.submit(having_read(id, 1), "Of course.")
    simulate(only: [], () => {
      answers = tasks.map_index(agents.size, i => agents[i].post_call(replying))
      expect answers.count(answer => answer.status() == 200) == 1
      expect answers.count(answer => answer.contains("already waiting for review")) == 2
    })
  })
}
