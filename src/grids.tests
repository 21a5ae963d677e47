import test_tabs { css }
import server/scenarios { TestClient, becomes_true, wait }
import ../share/text_limits { Comment }
import ./account { signed_in }
import ./main { play }
import ./people { invited }
import ./scenes { asked, cast, earn_passes, pass_draft, return_draft, submitted, topic_id }
import ./topics

test "an agent's grid shows their standing and totals in each topic" with scenarios, test_tabs {
  set_time_limit(2m)
  play(() => {
    (cy, ann, sam) = cast()
    earn_passes(cy, invited("bo", :agent).0, sam, 1, "Account")
    earn_passes(cy, ann, sam, 5)
    for _ in 0..2 { _ = submitted(ann, asked(cy)) }
    earn_passes(cy, ann, sam, 3, "Delivery")
    _ = submitted(ann, asked(cy, "Delivery"))
    earn_passes(cy, ann, sam, 3, "Products")
    id = asked(cy, "Products")
    _ = submitted(ann, id)
    return_draft(sam, id, "Give the size.")
    wait(1m)
    _ = submitted(ann, id, "It's a 42.")
    pass_draft(sam, id, "Much better.")

    tab = ann.open_tab("/trust")
    expect tab.is_visible("Earned in 1 of 4 topics.")
    expect tab.texts(css(".tile h2")) == ["Billing", "Delivery", "Products", "Account"]
    expect tab.texts(css(".tile .badge")) == ["Trusted", "Learning", "Learning", "Learning"]
    expect tab.texts(css(".progress")) == [
      "1 reply before the next spot check",
      "3 of 5 passes in a row",
      "1 of 5 passes in a row",
      "0 of 5 passes in a row",
    ]
    expect tab.count(css(".earned .done")) == 2 and tab.count(css(".tile:nth-child(2) .done")) == 3

    // Each tile has what's held, passed, returned, sent alone and flagged.
    expect tab.texts(css(".tile dd")).join("") == "05020" + "13000" + "04100" + "00000"
    expect tab.texts(css(".feedback .wording")) == ["Much better.", "Give the size."]
    expect tab.texts(css(".verdict strong")) == ["Passed by sam", "Returned by sam"]

    _ = submitted(ann, asked(cy))
    expect becomes_true(5s, () => tab.is_visible("The next reply is a spot check"))
  })
}

test "a retired topic stays only in the grids of those who worked in it" with scenarios {
  play(() => {
    (cy, ann, sam) = cast()
    earn_passes(cy, ann, sam, 1)
    sam.send(Server.topics.set_retired(topic_id(sam, "Billing"), true))
    expect ann.send(Server.grids.of_agent(none)).tiles[0].topic == "Billing"
    expect sam.send(Server.grids.of_agent(none)).tiles[0].topic == "Delivery"
  })
}

test "only a senior sees someone else's grid" with scenarios {
  play(() => {
    ((cy, ann, sam), (_, bo_id)) = (cast(), invited("bo", :agent))
    expect sam.send(Server.grids.of_agent(bo_id)).agent == "bo"
    expect ann.send(Server.grids.of_agent(bo_id)) fails e and e.kind is :forbidden
    expect cy.send(Server.grids.of_agent(none)) fails e and e.kind is :forbidden
  })
}

test "a senior sees the whole team's standings, and opens one agent's grid"
    with scenarios, test_tabs {
  set_time_limit(2m)
  play(() => {
    (cy, ann, sam) = cast()
    earn_passes(cy, ann, sam, 2)
    earn_passes(cy, ann, sam, 5, "Products")
    signed_in("admin").send(Server.people.set_disabled(invited("left", :agent).1, true))
    tab = sam.open_tab("/team")
    expect tab.texts(css(".row-link")) == ["Admin", "ann", "sam"]
    expect tab.texts(css("td:nth-child(2)")) == ["0 of 5", "2 of 5", "0 of 5"]
    expect tab.texts(css("td:nth-child(4)")) == ["0 of 5", "Trusted", "0 of 5"]
    expect tab.count(css(".done")) == 2
    tab.click("ann")
    expect tab.is_visible("ann's send button") and tab.is_visible("Earned in 1 of 4 topics.")
    expect ann.open_tab("/team").is_visible("That's only for senior agents.")
  })
}

test "a grid has its own agent's latest ten comments" with scenarios {
  play(() => {
    ((cy, ann, sam), (bo, bo_id)) = (cast(), invited("bo", :agent))
    id = asked(cy)
    for number in 1..=11 {
      _ = submitted(bo, id)
      return_draft(sam, id, Comment.of("{number}") else panic("it's short"))
      wait(1s)
    }

    other_id = asked(cy)
    _ = submitted(ann, other_id)
    return_draft(sam, other_id, "For Ann.")
    expect comments_seen(bo, none) == "11 10 9 8 7 6 5 4 3 2"
    expect comments_seen(sam, bo_id) == "11 10 9 8 7 6 5 4 3 2"
    expect comments_seen(ann, none) == "For Ann." and comments_seen(sam, none) == ""
  })
}

test "a senior sees no comment on their own question, and no grid once they're demoted"
    with scenarios {
  play(() => {
    ((ann, ann_id), (sam, sam_id)) = (invited("ann", :agent), invited("sam", :senior))
    (id, admin) = (asked(sam), signed_in("admin"))
    _ = submitted(ann, id)
    return_draft(admin, id, "Be kind.")
    expect comments_seen(admin, ann_id) == "Be kind." and comments_seen(sam, ann_id) == ""

    admin.send(Server.people.set_role(sam_id, :agent))
    admin.send(Server.people.set_role(ann_id, :customer))
    for name in ["sam", "ann"] {
      expect comments_seen(signed_in(name), ann_id) fails e and e.kind is :forbidden
    }
  })
}

test "comments on a senior's own question don't push others out of a grid" with scenarios {
  play(() => {
    ((cy, _, sam), (bo, bo_id)) = (cast(), invited("bo", :agent))
    (id, own_id) = (asked(cy), asked(sam))
    for _ in 0..10 {
      _ = submitted(bo, id)
      return_draft(sam, id)
    }

    _ = submitted(bo, own_id)
    return_draft(signed_in("admin"), own_id)
    expect sam.send(Server.grids.of_agent(bo_id)).feedback.size == 10
  })
}

type Asker = customer | sam | admin

test "a grid has the latest ten comments that its viewer may read" (askers: [Asker; 16])
    with scenarios {
  set_time_limit(5m)
  play(() => {
    ((cy, _, sam), (bo, bo_id), admin) = (cast(), invited("bo", :agent), signed_in("admin"))
    ids = [asked(cy), asked(sam), asked(admin)]
    for number, asker in askers {
      id = ids[Int(asker)]
      comment = Comment.of("{number}") else panic("it's short")
      _ = submitted(bo, id)
      if asker is :sam { return_draft(admin, id, comment) } else { return_draft(sam, id, comment) }
      wait(1s)
    }

    expect comments_seen(bo, none) == latest_ten(askers, without: none)
    expect comments_seen(sam, bo_id) == latest_ten(askers, without: :sam)
    expect comments_seen(admin, bo_id) == latest_ten(askers, without: :admin)
  })
}

fn latest_ten(askers: [Asker], without: Asker?) -> Text {
  var comments = List<Text>()
  for number, asker in reverse askers {
    if asker != without and comments.size < 10 { comments.push("{number}") }
  }

  comments.join(" ")
}

fn comments_seen(viewer: TestClient, agent_id: Text?) -> Text {
  viewer.send(Server.grids.of_agent(agent_id)).feedback.map(item => item.verdict.comment).join(" ")
}
