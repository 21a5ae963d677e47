import test_tabs { css }
import server/scenarios { kill, start }
import ../share/spellings { Filler, Gap }
import ../share/text_limits { TopicName }
import ./account { joined }
import ./main { play }
import ./people { invited }
import ./scenes { asked, move_question, signed_cast, submitted, topic_id }

test "a new desk has four topics, and a restart doesn't add them again" with scenarios {
  play(() => {
    ann = joined("ann")
    kill()
    start([])
    names = ann.send(Server.topics.list()).map(topic => Text(topic.details.name))
    expect names == ["Billing", "Delivery", "Products", "Account"]
  })
}

test "a senior adds, renames and retires a topic" with scenarios, test_tabs {
  play(() => {
    tab = invited("sam", :senior).0.open_tab("/topics")
    tab.type("New topic", "BILLING")
    tab.click("Add topic")
    expect tab.is_visible("There's already a topic with that name.")
    tab.type("New topic", "Gifts")
    tab.click("Add topic")
    tab.click("Edit Gifts")
    tab.type("Name", "Gift cards")
    tab.click("Save")
    tab.click("Retire Delivery")
    expect tab.texts(css("li strong"))
      == ["Billing", "Delivery", "Products", "Account", "Gift cards"]
    expect tab.is_visible("Bring back Delivery") and tab.count(css("li .badge")) == 1
  })
}

test "a topic keeps its questions and its trust while it's retired, brought back and renamed"
    with scenarios, test_tabs {
  set_time_limit(2m)
  play(() => {
    (cy, ann, sam) = signed_cast()
    (first, second) = (asked(cy, "Billing"), asked(cy, "Delivery"))
    tab = sam.open_tab("/topics")
    tab.click("Retire Billing")
    expect move_question(sam, second, "Billing") fails e
      and e.message == "That topic has been retired. Choose another."
    expect submitted(ann, first) is :straight_out
    two_left = "2 replies before the next spot check"
    expect ann.open_tab("/trust").texts(css(".earned h2, .earned .progress"))
      == ["Billing", two_left]

    tab.click("Bring back Billing")
    tab.click("Edit Billing")
    tab.type("Name", "Payments")
    tab.click("Save")
    expect ann.open_tab("/trust").texts(css(".earned h2, .earned .badge, .earned .progress"))
      == ["Payments", "Trusted", two_left]
    for id in [first, asked(cy, "Payments")] {
      expect cy.open_tab("/questions/{id}").has_text(css("hgroup"), "Payments")
    }
  })
}

test "the last topic can't be retired, and an agent can't change any" with scenarios {
  play(() => {
    (sam, ann) = (invited("sam", :senior).0, invited("ann", :agent).0)
    for name in ["Delivery", "Products", "Account"] {
      sam.send(Server.topics.set_retired(topic_id(sam, name), true))
    }

    billing = copy sam.send(Server.topics.list())[0]
    retiring = Server.topics.set_retired(billing.id, true)
    expect sam.send(retiring) fails e and e.message.contains("at least one topic")

    gifts = Details { name: "Gifts", hint: "" }
    renaming = Server.topics.update(billing.id, Edit.of(billing.details, gifts))
    expect ann.send(retiring) fails e and e.kind is :forbidden
    expect ann.send(renaming) fails e and e.kind is :forbidden
    expect ann.send(Server.topics.add(gifts)) fails e and e.kind is :forbidden
  })
}

test "a doubled space or a pasted invisible character doesn't make a new name" with scenarios {
  play(() => {
    sam = invited("sam", :senior).0
    sam.send(Server.topics.add(Details { name: "Gift cards", hint: "" }))
    lookalikes: List<TopicName> = [
      "Gift  cards",
      "Billing\u{200b}",
      "Bil\u{ad}ling",
      "Bil\u{fffc}ling",
    ]
    for name in lookalikes {
      expect sam.send(Server.topics.add(Details { name, hint: "" })) fails e and e.field == "name"
    }
  })
}

data NameSpelling { gap: Gap, fillers: [Filler; 3], is_padded: Bool }

fn NameSpelling.details(self, first: Str, second: Str) -> Details {
  (before, inside, after) = (@fillers[0].text, @fillers[1].text, @fillers[2].text)
  padding: Str = if @is_padded { @gap.text } else { "" }
  name = "{before}{padding}{first}{@gap.text}{second[..1]}{inside}{second[1..]}{padding}{after}"
  Details { name: TopicName.of(name) else panic("it's short"), hint: "" }
}

test "a name is taken just when it reads the same as another" (
  saved: NameSpelling,
  typed: NameSpelling,
) with scenarios {
  play(() => {
    sam = invited("sam", :senior).0
    sam.send(Server.topics.add(saved.details("Gift", "cards")))
    billing = copy sam.send(Server.topics.list())[0]
    same = typed.details("Gift", "cards")
    expect sam.send(Server.topics.add(same)) fails e and e.field == "name"
    renaming = Server.topics.update(billing.id, Edit.of(billing.details, same))
    expect sam.send(renaming) fails e and e.field == "name"

    for (first, second) in [("Gift", "card"), ("Gif", "tcards"), ("Gïft", "cards")] {
      sam.send(Server.topics.add(typed.details(first, second)))
    }
  })
}
