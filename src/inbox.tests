import test_tabs { BrowserTab, css }
import server/scenarios { becomes_true, wait }
import ./main { play }
import ./people { invited }
import ./questions { asked, having_read }
import ./replies { submitted }
import ./reviews { cast, earn_passes, pass_draft, return_draft }

fn subjects_in(tab: BrowserTab, folder: Str) -> List<Text> {
  tab.click(css("[role=tab]", text: folder))
  tab.texts(css(".row-link"))
}

test "each folder lists and counts its own questions, longest wait first"
    with scenarios, test_tabs {
  set_time_limit(2m)
  play(() => {
    ((cy, ann, sam), bo) = (cast(), invited("bo", :agent).0)
    (again, passed) = (asked(cy, subject: "Again"), asked(cy, subject: "Passed"))
    (returned, held) = (asked(cy, subject: "Sent back"), asked(cy, subject: "Held"))
    for id in [again, passed, returned, held] { _ = submitted(ann, id) }
    for id in [again, passed] { pass_draft(sam, id) }
    return_draft(sam, returned)
    _ = submitted(bo, asked(cy, subject: "Bo's"))
    _ = asked(cy, subject: "New")
    cy.send(Server.questions.close(having_read(asked(cy, subject: "Solved"), 1)))
    wait(1m)
    cy.send(Server.questions.follow_up(again, "It's still wrong."))

    tab = ann.open_tab("/")
    expect tab.address() == "/inbox"
    expect subjects_in(tab, "To answer 3") == ["Sent back", "New", "Again"]
    expect tab.texts(css(".stage")) == ["Returned", "Needs a reply", "Needs a reply"]
    expect subjects_in(tab, "Mine 3") == ["Sent back", "Held", "Again"]
    expect subjects_in(tab, "In review 2") == ["Held", "Bo's"]
    expect tab.texts(css("td:nth-child(5)")) == ["ann", "bo"]
    expect subjects_in(tab, "Answered") == ["Passed"]
    expect subjects_in(tab, "Closed") == ["Solved"]
    expect tab.texts(css("header nav a .count")) == ["3"]

    // That Ann's draft was returned is no business of Bo's.
    expect bo.open_tab("/inbox").texts(css(".stage")).all(stage => stage == "Needs a reply")
  })
}

test "the inbox shows new questions as they come, and which replies would be held"
    with scenarios, test_tabs {
  set_time_limit(2m)
  play(() => {
    (cy, ann, sam) = cast()
    earn_passes(cy, ann, sam, 5)
    tab = ann.open_tab("/inbox")
    expect tab.is_visible("Nothing needs a reply right now.")
    _ = (asked(cy, "Billing"), asked(cy, "Delivery"))
    expect becomes_true(5s, () => tab.texts(css(".route")) == ["Goes straight out", "Will be held"])
  })
}

test "a long inbox is in pages, and the search covers all of them" with scenarios, test_tabs {
  set_time_limit(2m)
  play(() => {
    (cy, ann, _) = cast()
    for number in 1..=26 { _ = asked(cy, subject: "Order {number}") }
    _ = asked(cy, "Delivery", "Last")
    tab = ann.open_tab("/inbox?page=2")
    expect tab.texts(css(".row-link")) == ["Order 26", "Last"]
    tab.visit("/inbox")
    tab.type("Search", "DELIVERY cy")
    expect becomes_true(5s, () => tab.texts(css(".row-link")) == ["Last"])
    expect cy.open_tab("/inbox").is_visible("That's only for the help desk's agents.")
  })
}

test "the question that was closed last comes first" with scenarios, test_tabs {
  set_time_limit(2m)
  play(() => {
    (cy, ann, _) = cast()
    (a, b, c) = (asked(cy, subject: "A"), asked(cy, subject: "B"), asked(cy, subject: "C"))
    for id in [b, c, a] {
      wait(1m)
      cy.send(Server.questions.close(having_read(id, 1)))
    }

    expect subjects_in(ann.open_tab("/inbox"), "Closed") == ["A", "C", "B"]
  })
}
