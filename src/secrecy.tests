// Each of these plays a scene twice, changing only a secret, and fails if any route then sends an
// outsider something different.
import server/scenarios { Reply, TestClient, anonymous }
import server/two_worlds
import ./account { signed_in }
import ./main { play }
import ./people { invited }
import ./questions { asked, having_read }
import ./replies { submitted }
import ./reviews { cast, pass_draft, reading, return_draft }

test "a customer can't tell that a draft is held" with scenarios {
  set_time_limit(5m)
  two_worlds.run(play, worlds => {
    (cy, ann, sam) = cast()
    id = asked(cy)
    _ = worlds.secretly(owner: sam, outsiders: [cy, anonymous()], () => {
      ann.post_call(Server.replies.submit(having_read(id, 1), "Go away."))
    })

    cy.send(Server.questions.close(having_read(id, 1)))
    cy.send(Server.questions.follow_up(id, "Hello?"))
  })
}

test "a customer who gets a reply can't tell what was returned before it" with scenarios {
  set_time_limit(5m)
  two_worlds.run(play, worlds => {
    (cy, ann, sam) = cast()
    id = asked(cy)
    _ = worlds.secretly(owner: sam, outsiders: [cy], () => {
      _ = submitted(ann, id, "Go away.")
      sam.post_call(Server.reviews.send_back(reading(sam, id), "Be kind."))
    })

    _ = submitted(ann, id)
    pass_draft(sam, id)
    _ = ann.send(Server.replies.submit(having_read(id, 2), "And another thing."))
  })
}

test "a senior can't read the draft that's held for their own question" with scenarios {
  set_time_limit(5m)
  two_worlds.run(play, worlds => {
    (_, ann, sam) = cast()
    id = asked(sam)
    _ = worlds.secretly(owner: signed_in("admin"), outsiders: [sam], () => {
      ann.post_call(Server.replies.submit(having_read(id, 1), "Go away."))
    })
  })
}

test "an agent can't read a colleague's drafts, or the comments on them" with scenarios {
  set_time_limit(5m)
  two_worlds.run(play, worlds => {
    ((cy, ann, sam), bo) = (cast(), invited("bo", :agent).0)
    id = asked(cy)
    _ = worlds.secretly_either(
      owner: ann,
      outsiders: [bo],
      () => return_and_rewrite(ann, sam, id, "Apples"),
      () => return_and_rewrite(ann, sam, id, "Pears"),
    )
  })
}

fn return_and_rewrite(agent: TestClient, senior: TestClient, id: Str, secret: Str) -> Reply {
  _ = submitted(agent, id, "{secret}?")
  return_draft(senior, id, "Not {secret}.")
  agent.post_call(Server.replies.submit(having_read(id, 1), "{secret}!"))
}
