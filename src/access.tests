import server/access_test { Customer }
import server/request_search
import server/scenarios { anonymous }
import server/two_worlds
import ./account { joined, signed_in }
import ./main { play }
import ./people { invited }
import ./scenes {
  drop_reply_correction, earn_passes, flag_reply, mark_reply_fine, pass_draft, reword_draft,
  save_signature, sent_straight, submitted, topic_id, try_to_edit,
}
import ./questions
import ./grids

// This fails if a user can see or change what's another's, or use what's only for staff. It finds
// each export by itself.
test "each route keeps users apart" with scenarios {
  set_time_limit(5m)
  access_test.run(play, set_up_users, [
    :shared("/_calls/account/join"),
    :shared("/_calls/reset/*"),
  ])
}

// This sends generated requests, moves the clock and restarts the server. A 500 would mean that a
// mutation is missing a refusal.
test "no request breaks a rule or panics" (seed: request_search.Seed) with scenarios {
  set_time_limit(15m)
  request_search.run(play, seed, set_up_users)
}

// This plays a scene twice, changing only a secret, and fails if any route then sends an outsider
// something different.
test "only an admin can tell what a customer's email address is" with scenarios {
  set_time_limit(5m)
  two_worlds.run(play, worlds => {
    (admin, (bo, _)) = (signed_in("admin"), invited("bo", :senior))
    try_to_edit(bo, "none")
    _ = worlds.secretly_either(
      owner: admin,
      outsiders: [bo, anonymous()],
      () => admin.post_call(Server.people.invite("Ann", "ann@example.com", :customer)),
      () => admin.post_call(Server.people.invite("Ann", "amy@example.com", :customer)),
    )
  })
}

// This lists what a customer may use, so that a route that's added later has to refuse them too.
const only_for_the_desk = """
  /_calls/* except /_calls/account/* /_calls/reset/* /_calls/session /_calls/sign_out
  /_calls/topics/list /_calls/questions/*
  """

const not_for_agents = """
  /_calls/people/* /_calls/reviews/* /_calls/topics/* /_calls/triage/* /_calls/grids/team
  /_calls/checks/* /_calls/sent_alone/*
  except /_calls/topics/list /_calls/triage/take_on /_calls/triage/hand_back
  """

// This is called for each of two customers, on one server. If the test can't make an export work,
// it prints a line to add here, and a release waits for that.
fn set_up_users(name: Str) -> Customer {
  (user, signed_out, admin) = (joined(name), joined("old-{name}"), signed_in("admin"))
  expect signed_out.post("/_calls/sign_out", "").status() == 204
  (agent, agent_id) = invited("agent-{name}", :agent)
  (colleague, colleague_id) = invited("colleague-{name}")
  admin.send(Server.people.set_role(colleague_id, :agent))
  (senior, _) = invited("senior-{name}", :senior)
  (leaver, leaver_id) = invited("left-{name}", :senior)

  asking = Server.questions.ask(topic_id(user, "Billing"), "From {name}", "I am {name}.")
  (held_id, _) = (user.send(asking), user.send(asking))

  // The agents have no signature, since a replay of the passes below would fail once it had
  // changed.
  save_signature(senior, "Senior {name}")
  _ = submitted(senior, user.send(asking))

  _ = submitted(agent, held_id)
  reword_draft(agent, held_id, "Hello, {name}.")
  passed_id = user.send(asking)
  _ = submitted(agent, passed_id)

  // A pass only works once, so the first comes after the agent's last request.
  pass_draft(senior, passed_id, "Good, {name}.")
  earn_passes(user, colleague, senior, 5)
  (fine_id, flagged_id) = (sent_straight(user, colleague), sent_straight(user, colleague))
  _ = sent_straight(user, colleague)
  mark_reply_fine(senior, fine_id)
  flag_reply(senior, flagged_id)
  drop_reply_correction(senior, flagged_id)
  _ = senior.send(Server.grids.of_agent(agent_id))
  Customer {
    people: [user],
    staff: [copy admin, copy senior, copy agent, colleague],
    staff_only: [only_for_the_desk],
    refused: [
      (signed_out, "/_calls/account/me"),
      (senior, "/_calls/people/*"),
      (agent, not_for_agents),
    ],
    leavers: [(leaver, admin.new_call(Server.people.set_disabled(leaver_id, true)))],
  }
}
