// Each of these plays a scene twice, changing only a secret, and fails if any route then sends an
// outsider something different.
import server/scenarios { Reply, TestClient, anonymous }
import server/two_worlds
import ./account { joined, signed_in }
import ./checks
import ./main { play }
import ./people { invited }
import ./questions
import ./replies
import ./reviews
import ./scenes {
  asked, cast, flag_reply, having_read, pass_draft, reading, return_draft, save_signature,
  sent_straight, signed_cast, submitted, try_to_edit,
}

test "a customer can't tell that a draft is held" with scenarios {
  set_time_limit(5m)
  two_worlds.run(play, worlds => {
    (cy, ann, sam) = cast()
    save_signature(ann, "Ann Lee")
    id = asked(cy)
    _ = worlds.secretly(owner: sam, outsiders: [cy, anonymous()], () => {
      ann.post_call(Server.replies.submit(having_read(id, 1), "Go away."))
    })

    cy.send(Server.questions.close(having_read(id, 1)))
    cy.send(Server.questions.follow_up(id, "Hello?"))
    try_to_edit(cy, id)
  })
}

test "a customer who gets a reply can't tell what was returned before it" with scenarios {
  set_time_limit(5m)
  two_worlds.run(play, worlds => {
    (cy, ann, sam) = cast()
    save_signature(ann, "Ann Lee")
    id = asked(cy)
    _ = worlds.secretly(owner: sam, outsiders: [cy], () => {
      _ = submitted(ann, id, "Go away.")
      sam.post_call(Server.reviews.send_back(reading(sam, id), "Be kind."))
    })

    _ = submitted(ann, id)
    pass_draft(sam, id)
    _ = submitted(ann, id, "And another thing.", messages_read: 2)
    try_to_edit(cy, id)
  })
}

test "a senior can't read the draft that's held for their own question" with scenarios {
  set_time_limit(5m)
  two_worlds.run(play, worlds => {
    (_, ann, sam) = cast()
    save_signature(ann, "Ann Lee")
    id = asked(sam)
    _ = worlds.secretly(owner: signed_in("admin"), outsiders: [sam], () => {
      ann.post_call(Server.replies.submit(having_read(id, 1), "Go away."))
    })

    try_to_edit(sam, id)
  })
}

test "an agent can't read a colleague's drafts, or the comments on them" with scenarios {
  set_time_limit(5m)
  two_worlds.run(play, worlds => {
    ((cy, ann, sam), bo) = (cast(), invited("bo", :agent).0)
    save_signature(ann, "Ann Lee")
    id = asked(cy)
    _ = worlds.secretly_either(
      owner: ann,
      outsiders: [bo],
      () => return_and_rewrite(ann, sam, id, "Apples"),
      () => return_and_rewrite(ann, sam, id, "Pears"),
    )
    try_to_edit(bo, id)
  })
}

fn return_and_rewrite(agent: TestClient, senior: TestClient, id: Str, secret: Str) -> Reply {
  _ = submitted(agent, id, "{secret}?")
  return_draft(senior, id, "Not {secret}.")
  agent.post_call(Server.replies.submit(having_read(id, 1), "{secret}!"))
}

test "neither the customer nor another agent can tell that a reply was checked" with scenarios {
  set_time_limit(10m)
  (is_flag, is_closed) = each((false, false), (true, false), (true, true))
  two_worlds.run(play, worlds => {
    ((cy, ann, sam), bo) = (signed_cast("Ann Lee"), invited("bo", :agent).0)
    id = sent_straight(cy, ann)
    seen = having_read(id, 2)
    if is_closed { cy.send(Server.questions.close(seen)) }
    _ = worlds.secretly(owner: sam, outsiders: [cy, bo], () => {
      if is_flag {
        sam.post_call(Server.checks.flag(seen, 0, "Untrue.", true))
      } else {
        sam.post_call(Server.checks.mark_fine(seen, 0, "Good."))
      }
    })

    for outsider in [cy, bo] { try_to_check(outsider, id) }
  })
}

test "neither the customer nor another agent can tell that a correction was dropped"
    with scenarios {
  set_time_limit(5m)
  two_worlds.run(play, worlds => {
    ((cy, ann, sam), bo) = (signed_cast("Ann Lee"), invited("bo", :agent).0)
    id = sent_straight(cy, ann)
    flag_reply(sam, id)
    _ = worlds.secretly(owner: sam, outsiders: [cy, bo], () => {
      sam.post_call(Server.checks.drop_correction(having_read(id, 2), 0))
    })

    for outsider in [cy, bo] { try_to_check(outsider, id) }
  })
}

test "a senior who asked the question can tell nothing of a flag that the grids don't show"
    with scenarios {
  set_time_limit(5m)
  two_worlds.run(play, worlds => {
    ((_, ann, sam), admin) = (signed_cast("Ann Lee"), signed_in("admin"))
    seen = having_read(sent_straight(sam, ann), 2)
    _ = worlds.secretly_either(
      owner: admin,
      outsiders: [sam],
      () => admin.post_call(Server.checks.flag(seen, 0, "Apples.", true)),
      () => admin.post_call(Server.checks.flag(seen, 0, "Pears.", false)),
    )
    try_to_check(sam, seen.value.question_id)

    // This shows the test how to call the reviews' routes.
    id = asked(joined("di"))
    _ = submitted(ann, id)
    return_draft(sam, id)
  })
}

fn try_to_check(outsider: TestClient, id: Str) {
  seen = having_read(id, 2)
  _ = outsider.post_call(Server.checks.mark_fine(seen, 0, ""))
  _ = outsider.post_call(Server.checks.flag(seen, 0, "No.", true))
  _ = outsider.post_call(Server.checks.drop_correction(seen, 0))
  try_to_edit(outsider, id)
}
