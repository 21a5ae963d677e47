import server/scenarios { TestClient }
import ./main { play }
import ./people { invited }
import ./questions
import ./scenes {
  asked, cast, earn_passes, having_read, pass_draft, status_seen, submitted, topic_id,
}

fn in_billing(client: TestClient, question_id: Str, assignee_id: Text? = none) -> Seen<Placement> {
  Seen.of(Placement { question_id, topic_id: topic_id(client, "Billing"), assignee_id })
}

test "a question that one agent has taken has to be taken over, or handed back" with scenarios {
  is_handed_back = each(false, true)
  play(() => {
    ((cy, ann, _), (bo, bo_id)) = (cast(), invited("bo", :agent))
    id = asked(cy)
    bo.send(Server.triage.take_on(in_billing(bo, id)))
    expect ann.send(Server.triage.take_on(in_billing(ann, id))) fails e
      and e.code == "changed_elsewhere"
    expect ann.send(Server.triage.hand_back(id)) fails e and e.message.contains("bo is working on")
    expect submitted(ann, id) fails e and e.message.contains("bo is working on")
    if is_handed_back {
      bo.send(Server.triage.hand_back(id))
    } else {
      ann.send(Server.triage.take_on(in_billing(ann, id, bo_id)))
    }

    expect submitted(ann, id) is :review
  })
}

test "only a senior moves or closes a question" with scenarios {
  play(() => {
    (cy, ann, sam) = cast()
    id = asked(cy)
    moving = Server.triage.move_to(in_billing(sam, id), topic_id(sam, "Delivery"))
    for call in [moving, Server.triage.close(having_read(id, 1))] {
      expect ann.send(call) fails e and e.message == "That's only for senior agents."
      sam.send(call)
    }

    expect cy.send(Server.questions.thread(id)).summary.topic == "Delivery"
    expect status_seen(cy, id) is :closed
  })
}

test "a draft counts in the topic that it was submitted under" with scenarios {
  play(() => {
    ((cy, _, sam), (bo, bo_id)) = (cast(), invited("bo", :agent))
    earn_passes(cy, bo, sam, 4)
    id = asked(cy)
    _ = submitted(bo, id)
    sam.send(Server.triage.move_to(in_billing(sam, id, bo_id), topic_id(sam, "Delivery")))
    pass_draft(sam, id)
    expect submitted(bo, asked(cy)) is :straight_out
    expect submitted(bo, id, "And another thing.", messages_read: 2) is :review
  })
}
