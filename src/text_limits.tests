// A limit counts characters, and not bytes. Each of these letters takes two.
import test_tabs { BrowserTab, css }
import server/scenarios
import ./main { play }
import ./scenes { Box, asked, desks_rows, open_form, signed_cast, submitted }

fn letters(count: Int) -> Text { "é".repeat(count) }

const limits: List<(Box, Int, Text)> = [
  (:subject, 120, "Enter a subject of up to 120 characters."),
  (:first_message, 5_000, "Write something, in up to 5,000 characters."),
  (:new_topic, 30, "Enter a name of up to 30 characters."),
  (:invited_name, 100, "Enter a name of up to 100 characters."),
  (:rewording, 5_000, "Write something, in up to 5,000 characters."),
]

test "a box takes text up to its limit, and refuses one letter more" with scenarios, test_tabs {
  set_time_limit(5m)
  (box, limit, refusal) = each(limits)
  play(() => {
    (tab, before) = (open_form(box), desks_rows())
    fill(tab, box.label, letters(limit + 1))
    tab.click(box.button)
    expect tab.texts(css(".field-error")) == [refusal] and desks_rows() == before

    fill(tab, box.label, letters(limit))
    tab.click(box.button)
    expect tab.count(css(".field-error")) == 0
    expect desks_rows().any(row => row.contains(`"` + letters(limit) + `"`))
  })
}

// Typing so much would be slow.
fn fill(tab: BrowserTab, label: Str, text: Str) {
  tab.type(label, "")
  tab.paste(label, text)
}

test "a verdict takes a comment of 2,000 letters, and one more stays in the box"
    with scenarios, test_tabs {
  set_time_limit(5m)
  button = each("Pass and send", "Return", "Mark Fine", "Flag")
  play(() => {
    (cy, ann, sam) = signed_cast()
    is_review = button is "Pass and send" | "Return"
    id = asked(cy, if is_review { "Delivery" } else { "Billing" })
    _ = submitted(ann, id)
    tab = sam.open_tab(if is_review { "/review/{id}/0" } else { "/sent/{id}/0" })
    before = desks_rows()
    fill(tab, "Private comment", letters(2_001))
    tab.click(button)

    // Return and Flag submit the form, so they're refused at the box. The others get a notice.
    refusal = "Keep the comment to 2,000 characters."
    expect if button is "Return" | "Flag" {
      tab.texts(css(".field-error")) == [refusal]
    } else {
      tab.texts(css("[role=alert]")) == ["{refusal} Dismiss"]
    }

    expect desks_rows() == before and tab.value("Private comment") == letters(2_001)

    fill(tab, "Private comment", letters(2_000))
    tab.click(button)
    expect ann.open_tab("/trust").texts(css(".feedback .wording")) == [letters(2_000)]
  })
}
