import test_tabs { css }
import server/scenarios { checkpoint, last_as_reply, wait }
import ./account { signed_in }
import ./main { play }
import ./people { id_of }
import ./scenes {
  asked, cast, pass_draft, replies_seen, return_draft, sent_straight, signed_cast, submitted,
}

test "a customer is mailed when a reply goes out, and not while it's a draft" with scenarios {
  play(() => {
    (cy, ann, sam) = cast()
    (id, since) = (asked(cy), checkpoint())
    _ = submitted(ann, id, "No.")
    return_draft(sam, id)
    _ = submitted(ann, id)
    wait(1m)
    expect since.outgoing_calls("MAIL cy@example.com").is_empty()

    pass_draft(sam, id)
    wait(1m)
    mails = since.outgoing_calls("MAIL cy@example.com")
    expect mails.size == 1
    expect last_as_reply(mails).contains("https://app.example/questions/{id}")
  })
}

test "a disabled customer isn't mailed, then or later, and finds the reply once they're enabled"
    with scenarios, test_tabs {
  set_time_limit(2m)
  play(() => {
    ((cy, ann, sam), admin) = (signed_cast(), signed_in("admin"))
    id = asked(cy, "Delivery")
    expect submitted(ann, id, "Yes.") is :review
    wait(1m)
    since = checkpoint()
    admin.send(Server.people.set_disabled(id_of(admin, "cy"), true))
    pass_draft(sam, id)
    wait(1m)
    admin.send(Server.people.set_disabled(id_of(admin, "cy"), false))
    wait(1h)
    expect since.outgoing_calls("MAIL cy@example.com").is_empty()

    returning_cy = signed_in("cy")
    tab = returning_cy.open_tab("/questions/{id}")
    expect tab.texts(css(".reply .wording")) == ["Yes. Ann"] and tab.is_visible("Answered")
    expect replies_seen(returning_cy, id) == ["Yes.\n\nAnn"]
    _ = sent_straight(returning_cy, ann)
    wait(1m)
    expect since.outgoing_calls("MAIL cy@example.com").size == 1
  })
}
