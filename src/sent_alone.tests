import test_tabs { BrowserTab, css }
import server/scenarios { TestClient, wait }
import ./account { joined, signed_in }
import ./main { play }
import ./people { id_of, invited }
import ./questions
import ./scenes {
  asked, earn_passes, flag_reply, mark_reply_fine, move_question, pass_draft, sent_straight,
  subjects_in, submitted, trusted_cast,
}

fn listed(senior: TestClient, status: CheckStatus = :unchecked) -> List<Text> {
  senior.send(Server.sent_alone.list(status, Query {})).rows.map(it => it.question_id)
}

test "a senior opens a reply from the list, and it moves to the tab for its verdict"
    with scenarios, test_tabs {
  set_time_limit(2m)
  play(() => {
    ((cy, ann, sam), bo) = (trusted_cast(), invited("bo", :agent).0)
    tab = sam.open_tab("/inbox")
    tab.click("Sent alone")
    expect tab.is_visible("There's no reply for you to check.")

    // The order is by when they were sent, and not by when they were asked.
    (c, a, b) = (asked(cy, subject: "C"), asked(cy, subject: "A"), asked(cy, subject: "B"))
    for id in [a, b, c, asked(cy, subject: "D")] {
      _ = submitted(ann, id)
      wait(1m)
    }

    expect subjects_in(tab, "Unchecked") == ["C", "B", "A"]
    expect tab.texts(css("tbody tr:first-child td")) == ["C", "ann", "Billing", "2 minutes ago"]
    tab.click("A")
    expect tab.texts(css(".message > .wording")) == ["Can you help?", "Of course."]
    tab.type("Private comment", "Nicely put.")
    tab.click("Mark Fine")
    expect tab.texts(css("#chosen .wording")) == ["Of course.", "Nicely put."]
    tab.click("Back to Sent alone")
    expect subjects_in(tab, "Unchecked") == ["C", "B"] and subjects_in(tab, "Fine") == ["A"]

    flag_reply(sam, b)
    expect subjects_in(tab, "Flagged") == ["B"]
    tab.click("B")
    tab.click("Drop the correction")
    tab.click("Back to Sent alone")
    expect tab.texts(css(".row-link")) == ["B"]

    for person in [ann, bo, cy] {
      expect person.open_tab("/sent").is_visible("That's only for senior agents.")
    }
  })
}

test "a senior's lists leave out their own replies, and those on their own questions"
    with scenarios {
  play(() => {
    ((cy, ann, sam), tess) = (trusted_cast(), invited("tess", :senior).0)
    earn_passes(cy, sam, tess, 5)
    (his_reply, his_question) = (sent_straight(cy, sam), sent_straight(sam, ann))
    expect listed(tess) == [his_question, his_reply]
    expect sam.send(Server.sent_alone.list(:unchecked, Query {})).total == 0
    mark_reply_fine(tess, his_reply)
    flag_reply(tess, his_question)
    expect listed(tess, :fine) == [his_reply] and listed(tess, :flagged) == [his_question]
    for status in CheckStatus.all { expect listed(sam, status).is_empty() }
  })
}

test "an agent who has left can still be filtered by" with scenarios {
  play(() => {
    ((cy, ann, sam), admin) = (trusted_cast(), signed_in("admin"))
    earn_passes(cy, invited("bo", :agent).0, sam, 1)
    id = sent_straight(cy, ann)
    admin.send(Server.people.set_disabled(id_of(admin, "ann"), true))
    expect sam.send(Server.sent_alone.agents()).map(it => it.label) == ["ann"]
    expect listed(sam) == [id]
  })
}

// Returns the ids of this many questions whose replies went straight out. Spot checks are passed.
fn send_many(
  customers: [TestClient],
  agent: TestClient,
  senior: TestClient,
  count: Int,
  topic: Str,
) -> List<Text> {
  var ids = List<Text>()
  while ids.size < count {
    id = asked(customers[ids.size % customers.size], topic)
    if submitted(agent, id) is :straight_out { ids.push(id) } else { pass_draft(senior, id) }
  }

  ids
}

fn toggle(tab: BrowserTab, filter: Str, option: Str) {
  tab.click(css("header button", showing: filter))
  tab.click(option)
  tab.press("escape")
}

fn rows_on_each_page(tab: BrowserTab) -> List<Int> {
  var counts: List<Int> = [tab.count(css(".row-link"))]
  while not tab.is_disabled("Next page") {
    tab.click("Next page")
    counts.push(tab.count(css(".row-link")))
  }

  counts
}

test "sixty replies are in pages, and are filtered by agent and by the topic that they were sent in"
    with scenarios, test_tabs {
  set_time_limit(5m)
  play(() => {
    ((cy, ann, sam), bo) = (trusted_cast(), invited("bo", :agent).0)
    customers = [cy, joined("di"), joined("ed"), joined("flo")]  // One would pass the daily limit.
    anns = send_many(customers, ann, sam, 40, "Billing")
    _ = send_many(customers, bo, sam, 20, "Delivery")
    tab = sam.open_tab("/sent")
    for is_moved in [false, true] {
      if is_moved { move_question(sam, anns[39], "Delivery") }
      tab.visit("/sent")
      expect rows_on_each_page(tab) == [25, 25, 10]
      toggle(tab, "Topic", "Delivery")
      expect rows_on_each_page(tab) == [20]
      toggle(tab, "Agent", "ann")
      expect tab.count(css(".row-link")) == 0
      expect tab.is_visible("No reply in this tab matches those filters.")
      toggle(tab, "Topic", "Delivery")
      expect rows_on_each_page(tab) == [25, 15]
    }

    // The last on this page is Ann's first, which is on a question of Cy's.
    tab.click(css("tr:last-child .row-link"))
    tab.type("Private comment", "Untrue.")
    cy.send(Server.questions.follow_up(anns[0], "Really?"))
    wait(5s)
    tab.click("Flag")
    expect listed(sam, :flagged).is_empty() and tab.value("Private comment") == "Untrue."
    tab.click("Flag")
    expect listed(sam, :flagged) == [anns[0]]
    tab.click("Back to Sent alone")
    expect tab.count(css(".row-link")) == 14
  })
}
