import server/scenarios { checkpoint, last_as_reply, wait }
import ./main { play }
import ./scenes { asked, cast, pass_draft, return_draft, submitted }

test "a customer is mailed when a reply goes out, and not while it's a draft" with scenarios {
  play(() => {
    (cy, ann, sam) = cast()
    (id, since) = (asked(cy), checkpoint())
    _ = submitted(ann, id, "No.")
    return_draft(sam, id)
    _ = submitted(ann, id)
    wait(1m)
    expect since.outgoing_calls("MAIL cy@example.com").is_empty()

    pass_draft(sam, id)
    wait(1m)
    mails = since.outgoing_calls("MAIL cy@example.com")
    expect mails.size == 1
    expect last_as_reply(mails).contains("https://app.example/questions/{id}")
  })
}
