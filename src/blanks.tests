// Text with only white space and invisible characters is blank, wherever it's typed.
import test_tabs { BrowserTab, css, open_tab }
import server/scenarios { stored_rows, wait }
import ./account { signed_in }
import ./grids
import ./main { play }
import ./questions { Wording }
import ./scenes {
  asked, cast, mark_reply_fine, pass_draft, save_signature, sent_straight, submitted, trusted_cast,
}
import ./state

const unseen: List<Text> = ["\u{200e}", "\u{ad}", "\u{200b} \u{200b}"]

table Box        | label: Str        | button: Str {
  reply          | "Your reply"      | "Send"
  rewording      | "Your draft"      | "Save draft"
  first_message  | "Your question"   | "Send question"
  later_message  | "Add a message"   | "Send"
  subject        | "Subject"         | "Send question"
  new_topic      | "New topic"       | "Add topic"
  edited_topic   | "Name"            | "Save"
  own_name       | "Name"            | "Join"
  invited_name   | "Their name"      | "Invite"
  return_comment | "Private comment" | "Return"
  flag_comment   | "Private comment" | "Flag"
}

// Returns a tab in which the rest of the box's form is filled in.
fn open_form(box: Box) -> BrowserTab {
  (cy, ann, sam) = if box is :reply | :flag_comment { trusted_cast() } else { cast() }
  save_signature(ann, "Ann")
  id = asked(cy)
  if box is :rewording | :return_comment | :flag_comment { _ = submitted(ann, id) }
  tab = match box {
    :reply | :rewording => ann.open_tab("/inbox/{id}")
    :first_message | :subject => cy.open_tab("/questions")
    :later_message => cy.open_tab("/questions/{id}")
    :new_topic | :edited_topic => sam.open_tab("/topics")
    :own_name => open_tab("/")
    :invited_name => signed_in("admin").open_tab("/people")
    :return_comment => sam.open_tab("/review/{id}/0")
    :flag_comment => sam.open_tab("/sent/{id}/0")
  }

  match box {
    :rewording => tab.click("Reword")
    :first_message | :subject => {
      tab.click(css(".topic-choices label:nth-of-type(1) input"))
      tab.type("Subject", "A charge")
      tab.type("Your question", "Why?")
    }
    :edited_topic => tab.click("Edit Billing")
    :own_name => {
      tab.click("Create an account")
      tab.type("Email", "di@example.com")
      tab.type("Password", "a-password")
    }
    :invited_name => {
      tab.click("Invite someone")
      tab.type("Their email", "di@example.com")
    }
    else => {}
  }

  tab
}

fn desks_rows() -> List<Text> {
  tables: List<Text> = [
    "names", "topics", "questions", "messages", "replies", "records", "assignees",
  ]
  tables.flat_map(name => stored_rows(name).map(row => "{row.key} {row.value}"))
}

test "text that nobody can see is refused just as a blank is" with scenarios, test_tabs {
  set_time_limit(5m)
  box = each(Box.all)
  play(() => {
    (tab, before) = (open_form(box), desks_rows())
    tab.type(box.label, " ")
    tab.click(box.button)
    refusal = tab.texts(css(".field-error"))
    expect refusal.size == 1

    for text in unseen {
      tab.type(box.label, text)
      tab.click(box.button)
      expect desks_rows() == before
      expect tab.texts(css(".field-error")) == refusal
    }
  })
}

test "saving it as a signature removes that" with scenarios {
  text = each(unseen)
  play(() => {
    (_, ann, _) = cast()
    save_signature(ann, "Ann")
    save_signature(ann, text)
    expect ann.send(Server.account.me()).signature == ""
  })
}

test "with a pass or Fine it's no comment" with scenarios {
  comment = state.Comment.of(each(unseen)) else panic("it's short")
  play(() => {
    (cy, ann, sam) = trusted_cast()
    id = asked(cy, "Delivery")
    _ = submitted(ann, id)
    pass_draft(sam, id, comment)
    mark_reply_fine(sam, sent_straight(cy, ann), comment)
    grid = ann.send(Server.grids.of_agent(none))
    expect grid.feedback.is_empty() and grid.tiles[1].passed == 1
  })
}

test "a search for it finds everything" with scenarios, test_tabs {
  set_time_limit(2m)
  (address, row_count) = each(("/inbox", 1), ("/team", 3), ("/people", 4))
  play(() => {
    _ = asked(cast().0)
    tab = signed_in("admin").open_tab(address)
    for text in unseen + [" "] {
      tab.type(css("input[type=search]"), "nobody")
      wait(2s)
      expect tab.count(css("tbody a, tbody .role")) == 0
      tab.type(css("input[type=search]"), text)
      wait(2s)
      expect tab.count(css("tbody a, tbody .role")) == row_count
    }
  })
}

test "text with anything visible is saved as it was typed" with scenarios {
  text: Wording = each("\u{200e}Thanks", "\u{2764}\u{fe0f}")
  play(() => {
    (cy, _, _) = cast()
    id = asked(cy)
    cy.send(Server.questions.follow_up(id, text))
    expect cy.send(Server.questions.thread(id)).lines[1].text == text
  })
}
