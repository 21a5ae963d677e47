import test_tabs { BrowserTab, css, open_tab }
import server/scenarios { TestClient, anonymous, checkpoint, wait }
import ./account { mailed_code, sign_in_by_form, signed_in }
import ./main { play }
import ./people
import ./reset
import ./roles { Role }
import ./scenes { asked, replies_seen, sent_straight, signed_cast, submitted }

// Returns someone whom the admin has invited, and their account's id.
pub fn invited(name: Str, role: Role = :customer) -> (TestClient, Text) {
  (admin, since) = (signed_in("admin"), checkpoint())
  admin.send(Server.people.invite(name, "{name}@example.com", role))
  anonymous().send(Server.reset.set_password(mailed_code(name, since), "a-password"))
  (signed_in(name), id_of(admin, name))
}

pub fn id_of(admin: TestClient, name: Str) -> Text {
  everyone = admin.send(Server.people.list())
  copy (everyone.first_where(it => it.email == "{name}@example.com") else panic("not listed")).id
}

test "an admin invites an agent, promotes them, and disables them" with scenarios, test_tabs {
  play(() => {
    (office, since) = (signed_in("admin").open_tab("/account"), checkpoint())
    office.click("People")
    office.click("Invite someone")
    office.type("Their name", "ann")
    office.type("Their email", "ann@example.com")
    office.type("Their role", "Agent")
    office.click("Invite")
    anonymous().send(Server.reset.set_password(mailed_code("ann", since), "a-password"))

    ann = signed_in("ann")
    expect ann.send(Server.account.me()).role is :agent
    office.click("Change ann@example.com")
    office.click("Senior")
    expect ann.send(Server.account.me()).role is :senior
    expect office.texts(css("td .role")) == ["Admin", "Senior"]
    office.click("Change ann@example.com")
    office.click("Disable")
    expect ann.send(Server.account.me()) fails e and e.kind is :signed_out
  })
}

test "only an admin can list people, invite them, give roles or disable anyone" with scenarios {
  role = each(Role.customer, Role.agent, Role.senior)
  play(() => {
    ((ann, ann_id), (_, bo_id)) = (invited("ann", role), invited("bo"))
    expect ann.send(Server.people.list()) fails e and e.kind is :forbidden
    inviting = Server.people.invite("cy", "cy@example.com", :customer)
    expect ann.send(inviting) fails e and e.kind is :forbidden
    expect ann.send(Server.people.set_role(ann_id, :admin)) fails e and e.kind is :forbidden
    expect ann.send(Server.people.set_disabled(bo_id, true)) fails e and e.kind is :forbidden
  })
}

test "an admin can disable another, even the first, but not themselves" with scenarios {
  play(() => {
    ((ann, ann_id), first) = (invited("ann", :admin), signed_in("admin"))
    ann.send(Server.people.set_disabled(id_of(ann, "admin"), true))
    expect first.send(Server.people.list()) fails e and e.kind is :signed_out
    expect ann.send(Server.people.set_disabled(ann_id, true)) fails e and e.kind is :forbidden
  })
}

// The names in People, and in Team.
fn names_listed(office: BrowserTab) -> (List<Text>, List<Text>) {
  office.click("Team")
  team = office.texts(css(".row-link"))
  office.click("People")
  (office.texts(css("td:first-child")).sorted(), team)
}

// Returns the link that's mailed to Bo.
fn invite_bo(office: BrowserTab, name: Str, role: Str) -> Text {
  since = checkpoint()
  office.click("Invite someone")
  office.type("Their name", name)
  office.type("Their email", "bo@example.com")
  office.type("Their role", role)
  office.click("Invite")
  "/reset#{mailed_code("bo", since)}"
}

fn follow_invitation(link: Str) -> BrowserTab {
  tab = open_tab(link, browser: "bo")
  tab.type("Password", "a-password")
  tab.click("Set password")
  tab
}

test "withdrawing an invitation ends its link and frees its address, until it's accepted"
    with scenarios, test_tabs {
  set_time_limit(2m)
  play(() => {
    (_, admin) = (signed_cast(), signed_in("admin"))
    office = admin.open_tab("/people")
    first_link = invite_bo(office, "Bo", "Agent")
    expect names_listed(office)
      == (["Admin", "Bo", "ann", "cy", "sam"], ["Admin", "ann", "Bo", "sam"])

    office.click("Change bo@example.com")
    office.click("Withdraw the invitation")
    expect names_listed(office) == (["Admin", "ann", "cy", "sam"], ["Admin", "ann", "sam"])
    expect follow_invitation(first_link).is_visible("This link has been used or has expired.")

    expect follow_invitation(invite_bo(office, "Bo Lee", "Senior")).is_visible("Sign in with it")
    bo = signed_in("bo").send(Server.account.me())
    expect bo.name == "Bo Lee" and bo.role is :senior

    wait(2s)
    office.click("Change bo@example.com")
    expect office.is_visible("Disable") and not office.is_visible("Withdraw the invitation")
    office.press("escape")
    expect admin.send(Server.people.withdraw(id_of(admin, "bo"))) fails e and e.status == 409
    expect names_listed(office)
      == (["Admin", "Bo Lee", "ann", "cy", "sam"], ["Admin", "ann", "Bo Lee", "sam"])
  })
}

test "an agent who is disabled and then enabled has their draft, trust and signature back"
    with scenarios, test_tabs {
  set_time_limit(2m)
  play(() => {
    (cy, ann, _) = signed_cast()
    held_id = asked(cy, "Delivery")
    expect submitted(ann, held_id, "Yes.") is :review

    office = signed_in("admin").open_tab("/people")
    office.click("Change ann@example.com")
    office.click("Disable")
    expect office.texts(css("td .badge")) == ["Disabled"]
    tab = open_tab("/inbox/{held_id}", browser: "ann's laptop")
    sign_in_by_form(tab, "ann", "a-password")
    expect tab.is_visible("That account has been disabled.")
    expect names_listed(office).1 == ["Admin", "sam"]

    office.click("Change ann@example.com")
    office.click("Enable")
    expect office.count(css("td .badge")) == 0
    sign_in_by_form(tab, "ann", "a-password")
    expect names_listed(office).1 == ["Admin", "ann", "sam"]
    expect tab.is_visible("Held for review") and tab.texts(css(".held .wording")) == ["Yes. Ann"]
    expect replies_seen(cy, sent_straight(cy, signed_in("ann"), text: "Yes.")) == ["Yes.\n\nAnn"]
  })
}
