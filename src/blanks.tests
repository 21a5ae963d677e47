// Text with only white space and invisible characters is blank, wherever it's typed.
import test_tabs { css, open_tab }
import server/scenarios { wait }
import ../share/text_limits { Comment, NewWording }
import ./account { signed_in }
import ./grids
import ./main { play }
import ./questions
import ./scenes {
  Box, asked, cast, desks_rows, mark_reply_fine, open_form, pass_draft, save_signature,
  sent_straight, submitted, trusted_cast,
}

const unseen: List<Text> = ["\u{200e}", "\u{ad}", "\u{200b} \u{200b}"]

test "text that nobody can see is refused just as a blank is" with scenarios, test_tabs {
  set_time_limit(5m)
  box = each(Box.all)
  play(() => {
    (tab, before) = (open_form(box), desks_rows())
    tab.type(box.label, " ")
    tab.click(box.button)
    refusal = tab.texts(css(".field-error"))
    expect refusal.size == 1

    for text in unseen {
      tab.type(box.label, text)
      tab.click(box.button)
      expect desks_rows() == before
      expect tab.texts(css(".field-error")) == refusal
    }
  })
}

test "saving it as a signature removes that" with scenarios {
  text = each(unseen)
  play(() => {
    (_, ann, _) = cast()
    save_signature(ann, "Ann")
    save_signature(ann, text)
    expect ann.send(Server.account.me()).signature == ""
  })
}

test "with a pass or Fine it's no comment" with scenarios {
  comment = Comment.of(each(unseen)) else panic("it's short")
  play(() => {
    (cy, ann, sam) = trusted_cast()
    id = asked(cy, "Delivery")
    _ = submitted(ann, id)
    pass_draft(sam, id, comment)
    mark_reply_fine(sam, sent_straight(cy, ann), comment)
    grid = ann.send(Server.grids.of_agent(none))
    expect grid.feedback.is_empty() and grid.tiles[1].passed == 1
  })
}

test "a search for it finds everything" with scenarios, test_tabs {
  set_time_limit(2m)
  (address, row_count) = each(("/inbox", 1), ("/team", 3), ("/people", 4))
  play(() => {
    _ = asked(cast().0)
    tab = signed_in("admin").open_tab(address)
    for text in unseen + [" "] {
      tab.type(css("input[type=search]"), "nobody")
      wait(2s)
      expect tab.count(css("tbody a, tbody .role")) == 0
      tab.type(css("input[type=search]"), text)
      wait(2s)
      expect tab.count(css("tbody a, tbody .role")) == row_count
    }
  })
}

test "text with anything visible is saved as it was typed" with scenarios {
  text: NewWording = each("\u{200e}Thanks", "\u{2764}\u{fe0f}")
  play(() => {
    (cy, _, _) = cast()
    id = asked(cy)
    cy.send(Server.questions.follow_up(id, text))
    expect cy.send(Server.questions.thread(id)).lines[1].text == text
  })
}
