import test_tabs { css }
import server/scenarios { TestClient, becomes_true, checkpoint, kill, start, wait }
import ../share/text_limits { NewWording }
import ./account { signed_in }
import ./main { play }
import ./people { invited }
import ./questions
import ./roles { Role }
import ./scenes {
  asked, billing_tile, cast, drop_reply_correction, earn_passes, filed, flag_reply, having_read,
  pass_draft, replies_seen, return_draft, reword_draft, sent_straight, subjects_in, submitted,
  take_over, trusted_cast,
}
import ./triage

test "each folder lists and counts its own questions, longest wait first"
    with scenarios, test_tabs {
  set_time_limit(2m)
  play(() => {
    ((cy, ann, sam), bo) = (cast(), invited("bo", :agent).0)
    (again, passed) = (asked(cy, subject: "Again"), asked(cy, subject: "Passed"))
    (returned, held) = (asked(cy, subject: "Sent back"), asked(cy, subject: "Held"))
    for id in [again, passed, returned, held] { _ = submitted(ann, id) }
    for id in [again, passed] { pass_draft(sam, id) }
    return_draft(sam, returned)
    _ = submitted(bo, asked(cy, subject: "Bo's"))
    _ = asked(cy, subject: "New")
    cy.send(Server.questions.close(having_read(asked(cy, subject: "Solved"), 1)))
    wait(1m)
    cy.send(Server.questions.follow_up(again, "It's still wrong."))

    tab = ann.open_tab("/")
    expect tab.address() == "/inbox"
    expect subjects_in(tab, "To answer 3") == ["Sent back", "New", "Again"]
    expect tab.texts(css(".stage")) == ["Returned", "Needs a reply", "Needs a reply"]
    expect subjects_in(tab, "Mine 3") == ["Sent back", "Held", "Again"]
    expect subjects_in(tab, "In review 2") == ["Held", "Bo's"]
    expect tab.texts(css("td:nth-child(5)")) == ["ann", "bo"]
    expect subjects_in(tab, "Answered") == ["Passed"]
    expect subjects_in(tab, "Closed") == ["Solved"]
    expect tab.texts(css("header nav a .count")) == ["3"]

    // That Ann's draft was returned is no business of Bo's.
    expect bo.open_tab("/inbox").texts(css(".stage")).all(stage => stage == "Needs a reply")
  })
}

test "the inbox shows new questions as they come, and which replies would be held"
    with scenarios, test_tabs {
  set_time_limit(2m)
  play(() => {
    (cy, ann, sam) = cast()
    earn_passes(cy, ann, sam, 5)
    tab = ann.open_tab("/inbox")
    expect tab.is_visible("Nothing needs a reply right now.")
    _ = (asked(cy, "Billing"), asked(cy, "Delivery"))
    expect becomes_true(5s, () => tab.texts(css(".route")) == ["Goes straight out", "Will be held"])
  })
}

test "a long inbox is in pages, and the search covers all of them" with scenarios, test_tabs {
  set_time_limit(2m)
  play(() => {
    (cy, ann, _) = cast()
    for number in 1..=26 { _ = asked(cy, subject: "Order {number}") }
    _ = asked(cy, "Delivery", "Last")
    tab = ann.open_tab("/inbox?page=2")
    expect tab.texts(css(".row-link")) == ["Order 26", "Last"]
    tab.visit("/inbox")
    tab.type("Search", "DELIVERY cy")
    expect becomes_true(5s, () => tab.texts(css(".row-link")) == ["Last"])
    expect cy.open_tab("/inbox").is_visible("That's only for the help desk's agents.")
  })
}

test "the question that was closed last comes first" with scenarios, test_tabs {
  set_time_limit(2m)
  play(() => {
    (cy, ann, _) = cast()
    (a, b, c) = (asked(cy, subject: "A"), asked(cy, subject: "B"), asked(cy, subject: "C"))
    for id in [b, c, a] {
      wait(1m)
      cy.send(Server.questions.close(having_read(id, 1)))
    }

    expect subjects_in(ann.open_tab("/inbox"), "Closed") == ["A", "C", "B"]
  })
}

// ## A second reply

// Returns the id of a question that has been answered with a promise of more.
fn promised(customer: TestClient, agent: TestClient, senior: TestClient) -> Text {
  id = asked(customer, "Delivery", "A late parcel")
  _ = submitted(agent, id, "I'll ask the courier and come back to you.")
  pass_draft(senior, id)
  id
}

fn hold_second_reply(agent: TestClient, id: Str, text: NewWording = "It comes on Tuesday.") {
  expect submitted(agent, id, text, messages_read: 2) is :review
}

// Reads the link to the inbox, and then each folder that has a count or a row, with its badges.
fn inbox_of(agent: TestClient) -> Text {
  tab = agent.open_tab("/inbox")
  var parts = tab.texts(css(`nav a[href="/inbox"]`))
  for label in tab.texts(css("[role=tab]")) {
    tab.click(css("[role=tab]", text: label))
    badges = tab.texts(css(".stage"))
    if badges.size + tab.count(css("[aria-selected=true] .count")) > 0 {
      parts.push("{label}: {badges.join(", ")}")
    }
  }

  tab.close()
  parts.join(" | ")
}

const in_review = "Inbox | In review 1: In review"
const mine_in_review = "Inbox | Mine 1: In review | In review 1: In review"
const only_answered = "Inbox | Answered: Answered"

test "a second reply stays out of Answered until it's passed, and the customer can't tell"
    with scenarios, test_tabs {
  set_time_limit(2m)
  play(() => {
    ((cy, ann, sam), bo) = (cast(), invited("bo", :agent).0)
    id = promised(cy, ann, sam)
    wait(1m)
    (thread, since) = (cy.send(Server.questions.thread(id)), checkpoint())
    expect thread.lines.size == 2 and thread.summary.status is :answered

    hold_second_reply(ann, id)
    expect inbox_of(ann) == mine_in_review
    for other in [bo, sam] { expect inbox_of(other) == in_review }
    expect cy.send(Server.questions.thread(id)) == thread
    expect cy.send(Server.questions.mine()) == [thread.summary]

    return_draft(sam, id, "Give the date.")
    expect inbox_of(ann) == "Inbox 1 | To answer 1: Returned | Mine 1: Returned"
    expect inbox_of(sam) == "Inbox 1 | To answer 1: Returned"
    expect inbox_of(bo) == only_answered
    wait(1m)
    expect cy.send(Server.questions.thread(id)) == thread
    expect cy.send(Server.questions.mine()) == [thread.summary]
    expect since.outgoing_calls("MAIL cy@example.com").is_empty()

    hold_second_reply(ann, id, "It comes on Tuesday 9 March.")
    expect inbox_of(ann) == mine_in_review
    for other in [bo, sam] { expect inbox_of(other) == in_review }

    pass_draft(sam, id)
    for agent in [ann, bo, sam] { expect inbox_of(agent) == only_answered }
  })
}

test "closing a question takes its returned second reply out of To answer"
    with scenarios, test_tabs {
  set_time_limit(2m)
  is_closed_by_customer = each(false, true)
  play(() => {
    ((cy, ann, sam), bo) = (cast(), invited("bo", :agent).0)
    id = promised(cy, ann, sam)
    hold_second_reply(ann, id)
    return_draft(sam, id, "Give the date.")
    if is_closed_by_customer {
      cy.send(Server.questions.close(having_read(id, 2)))
    } else {
      sam.send(Server.triage.close(having_read(id, 2)))
    }

    for agent in [ann, bo, sam] { expect inbox_of(agent) == "Inbox | Closed: Closed" }

    cy.send(Server.questions.follow_up(id, "Any news?"))
    expect inbox_of(ann) == "Inbox 1 | To answer 1: Returned | Mine 1: Returned"
    expect inbox_of(bo) == "Inbox 1 | To answer 1: Needs a reply"
  })
}

test "a returned second reply stays in its author's To answer until a colleague replies"
    with scenarios, test_tabs {
  set_time_limit(2m)
  play(() => {
    ((cy, ann, sam), bo) = (cast(), invited("bo", :agent).0)
    id = promised(cy, ann, sam)
    hold_second_reply(ann, id)
    return_draft(sam, id, "Give the date.")
    take_over(bo, id)
    expect inbox_of(ann) == "Inbox 1 | To answer 1: Returned"
    expect inbox_of(bo) == only_answered

    hold_second_reply(bo, id, "It comes on Tuesday 9 March.")
    expect inbox_of(bo) == mine_in_review
    for other in [ann, sam] { expect inbox_of(other) == in_review }
  })
}

test "a question with a second draft is listed by the time that it was answered" with scenarios {
  play(() => {
    (cy, ann, sam) = cast()
    earlier = asked(cy)
    wait(1m)
    id = promised(cy, ann, sam)
    answered_at = cy.send(Server.questions.thread(id)).summary.since
    wait(1m)
    later = asked(cy)
    for first in [later, earlier] { _ = submitted(ann, first) }
    hold_second_reply(ann, id)
    held = ann.send(Server.inbox.list(:in_review, Query {})).rows
    expect held.map(row => row.id) == [earlier, id, later] and held[1].since == answered_at

    for row in held { return_draft(sam, row.id) }
    for folder in [Folder.to_answer, :mine] {
      rows = ann.send(Server.inbox.list(folder, Query {})).rows
      expect rows.map(row => row.id) == [earlier, id, later] and rows[1].since == answered_at
    }
  })
}

// ## Corrections

const owed = "to_answer: correction_owed"
const mine_and_owed = "to_answer: correction_owed, mine: correction_owed"

test "a correction is in To answer for its author and the seniors until it goes out"
    with scenarios, test_tabs {
  set_time_limit(2m)
  play(() => {
    ((cy, ann, sam), bo, tess) =
      (trusted_cast(), invited("bo", :agent).0, invited("tess", :senior).0)
    everyone = [ann, bo, sam, tess]
    (b, c, d) = (sent_straight(cy, ann), sent_straight(cy, ann), asked(cy))
    _ = sent_straight(cy, ann)
    expect submitted(ann, d) is :spot_check
    flag_reply(sam, b)
    pass_draft(sam, d)
    flag_reply(sam, c, is_owed: false)
    for agent in everyone { expect filed(agent, c) == "answered: answered" }

    kill()
    start([])
    expect inbox_of(ann)
      .starts_with("Inbox 1 | To answer 1: Correction owed | Mine 1: Correction owed | Answered")
    expect filed(ann, b) == mine_and_owed and filed(bo, b) == "answered: answered"
    for senior in [sam, tess] { expect filed(senior, b) == owed }

    hold_second_reply(ann, b, "Oops.")
    expect filed(ann, b) == "mine: in_review, in_review: in_review"
    for other in [bo, sam, tess] { expect filed(other, b) == "in_review: in_review" }
    return_draft(sam, b)
    expect filed(ann, b) == "to_answer: returned, mine: returned"
    expect filed(tess, b) == "to_answer: returned" and filed(bo, b) == "answered: answered"

    hold_second_reply(ann, b, "I was wrong.")
    pass_draft(sam, b)
    expect replies_seen(cy, b) == ["Of course.", "I was wrong."]
    for agent in everyone { expect filed(agent, b) == "answered: answered" }
    expect billing_tile(ann).standing is :learning(1)
  })
}

test "a correction takes its question out of Closed, but only for its author and the seniors"
    with scenarios, test_tabs {
  set_time_limit(2m)
  play(() => {
    ((cy, ann, sam), bo, tess) =
      (trusted_cast(), invited("bo", :agent).0, invited("tess", :senior).0)
    everyone = [ann, bo, sam, tess]
    (first, second) = (sent_straight(cy, ann), sent_straight(cy, ann))
    for id in [first, second] {
      cy.send(Server.questions.close(having_read(id, 2)))
      flag_reply(sam, id)
      expect filed(ann, id) == mine_and_owed and filed(bo, id) == "closed: closed"
      for senior in [sam, tess] { expect filed(senior, id) == owed }
    }

    expect not bo.open_tab("/inbox/{first}").is_visible("Your reply")
    seniors_tab = tess.open_tab("/inbox/{first}")
    expect seniors_tab.is_visible("Take it over")
      and not seniors_tab.is_visible("Close the question")
    tab = ann.open_tab("/inbox/{first}")
    expect tab.is_visible("This question stays closed, but the customer will get your correction.")
    tab.type("Your reply", "I was wrong.")
    tab.click("Submit for review")
    expect filed(ann, first) == "mine: in_review, in_review: in_review"
    expect filed(bo, first) == "closed: closed"
    pass_draft(sam, first)
    for agent in everyone { expect filed(agent, first) == "closed: closed" }
    expect filed(tess, second) == owed

    drop_reply_correction(tess, second)
    for agent in everyone { expect filed(agent, second) == "closed: closed" }
    expect billing_tile(ann).standing is :learning(1) and billing_tile(ann).flagged == 2
  })
}

test "another agent's reply doesn't make a correction, and a senior's does" with scenarios {
  set_time_limit(2m)
  play(() => {
    ((cy, ann, sam), bo, tess) =
      (trusted_cast(), invited("bo", :agent).0, invited("tess", :senior).0)
    for agent in [bo, tess] { earn_passes(cy, agent, sam, 5) }
    id = sent_straight(cy, ann, text: "We never give refunds.")
    flag_reply(sam, id)
    cy.send(Server.questions.follow_up(id, "Never?"))
    expect filed(ann, id) == mine_and_owed and filed(bo, id) == "to_answer: needs_reply"
    take_over(bo, id)
    expect submitted(bo, id, "Let me see.", messages_read: 3) is :straight_out
    expect filed(bo, id) == "answered: answered"
    for agent in [ann, sam, tess] { expect filed(agent, id) == owed }

    take_over(tess, id)
    expect submitted(tess, id, "We never  give refunds.", messages_read: 4) fails e
      and e.message.contains("That wording was flagged")
    expect submitted(tess, id, "We do give refunds.", messages_read: 4) is :straight_out
    for agent in [ann, bo, sam, tess] { expect filed(agent, id) == "answered: answered" }
  })
}

test "a draft that was held before the flag isn't its correction, even if it's reworded"
    with scenarios {
  play(() => {
    (cy, ann, sam) = trusted_cast()
    (id, _, _) = (sent_straight(cy, ann), sent_straight(cy, ann), sent_straight(cy, ann))
    expect submitted(ann, id, "And so on.", messages_read: 2) is :spot_check
    flag_reply(sam, id)
    expect filed(sam, id) == "in_review: in_review"
    reword_draft(ann, id, "Sorry.", was: "And so on.", number: 1, messages_read: 2)
    pass_draft(sam, id)
    expect filed(sam, id) == owed
  })
}

test "a draft counts as a senior's by the role that its author had when they submitted it"
    with scenarios {
  set_time_limit(2m)
  (role, later_role) = each((Role.senior, Role.agent), (Role.agent, Role.senior))
  play(() => {
    ((cy, ann, sam), (bo, bo_id)) = (trusted_cast(), invited("bo", role))
    id = sent_straight(cy, ann)
    flag_reply(sam, id)
    take_over(bo, id)
    hold_second_reply(bo, id)
    signed_in("admin").send(Server.people.set_role(bo_id, later_role))
    pass_draft(sam, id)
    expect (filed(sam, id) == owed) == (role is :agent)
  })
}
