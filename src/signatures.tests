import test_tabs { css }
import server/scenarios { TestClient, kill, start, wait }
import ./account { joined, signed_in }
import ./main { play }
import ./people { invited }
import ./roles { Role }

const anns = "Ann Lee\nWeekdays, 9 to 5"

fn signature_of(user: TestClient) -> Text { user.send(Server.account.me()).signature }

pub fn save_signature(agent: TestClient, text: Str) {
  _ = agent.send(Server.signatures.save(Edit.of(signature_of(agent), Text(text))))
}

test "everyone at the desk can save a signature, and a blank one removes it"
    with scenarios, test_tabs {
  set_time_limit(2m)
  role = each(Role.agent, Role.senior, Role.admin)
  play(() => {
    ann = invited("ann", role).0
    tab = ann.open_tab("/account")
    expect tab.value("Signature") == ""
    tab.type("Signature", "  {anns}\n")
    tab.click("Save signature")
    expect tab.is_visible("Your signature has been saved.")
    expect tab.value("Signature") == anns and signature_of(ann) == anns

    tab.type("Signature", "   ")
    tab.click("Save signature")
    expect tab.is_visible("Your signature has been removed.")
    expect tab.value("Signature") == "" and signature_of(ann) == ""
  })
}

test "a signature of 201 letters is refused and stays in the box, and one of 200 is saved"
    with scenarios, test_tabs {
  set_time_limit(2m)
  play(() => {
    ann = invited("ann", :agent).0
    tab = ann.open_tab("/account")
    tab.type("Signature", anns)
    tab.click("Save signature")
    tab.type("Signature", "a".repeat(201))
    tab.click("Save signature")
    expect tab.texts(css("form [role=alert]")) == ["Keep your signature to 200 characters."]
    expect not tab.is_visible("Your signature has been saved.")
    expect tab.value("Signature") == "a".repeat(201) and signature_of(ann) == anns

    tab.type("Signature", "a".repeat(200))
    tab.click("Save signature")
    expect signature_of(ann) == "a".repeat(200)
  })
}

test "a signature is trimmed of any white space, and then counted in characters" with scenarios {
  play(() => {
    ann = invited("ann", :agent).0
    longest = "{"é".repeat(99)} \n{"🙂".repeat(99)}"
    save_signature(ann, "\u{3000}\t {longest}\u{a0}\r\n")
    expect signature_of(ann) == longest
    expect save_signature(ann, "{longest}!") fails e and e.message.contains("200 characters")
    save_signature(ann, "\u{a0}\u{200b}\n".repeat(100))
    expect signature_of(ann) == ""
  })
}

test "a customer has no signature, and the admin's is only the admin's" with scenarios, test_tabs {
  set_time_limit(2m)
  play(() => {
    (cy, ann, admin) = (joined("cy"), invited("ann", :agent).0, signed_in("admin"))
    save_signature(ann, anns)
    tab = cy.open_tab("/account")
    expect tab.is_visible("Change password") and not tab.is_visible("Signature")
    for text in ["Cy", ""] {
      expect save_signature(cy, text) fails e and e.kind is :forbidden
    }

    save_signature(admin, "The manager")
    expect [cy, ann, admin].map(signature_of) == ["", anns, "The manager"]
  })
}

test "a change of role hides a signature, and doesn't remove it" with scenarios {
  play(() => {
    ((ann, ann_id), admin) = (invited("ann", :agent), signed_in("admin"))
    save_signature(ann, anns)
    admin.send(Server.people.set_role(ann_id, :customer))
    expect signature_of(ann) == ""
    expect save_signature(ann, "") fails e and e.kind is :forbidden
    admin.send(Server.people.set_role(ann_id, :agent))
    expect signature_of(ann) == anns
  })
}
