import test_tabs { css, open_tab }
import server/scenarios { anonymous, checkpoint }
import ./helpers/team { id_of, invited, mailed_code, signed_in }
import ./main { play }
import ./people
import ./reset
import ./services

test "an admin invites a coordinator, demotes them, and disables them" with scenarios, test_tabs {
  play(() => {
    (office, since) = (signed_in("admin").open_tab("/account"), checkpoint())
    office.click("People")
    office.type("Their name", "ann")
    office.type("Their email", "ann@example.com")
    office.type("Their role", "coordinator")
    office.click("Invite")
    anonymous().send(Server.reset.set_password(mailed_code("ann", since), "a-password"))

    ann = signed_in("ann")
    expect ann.send(Server.people.list()).size == 2
    office.click("Change ann@example.com")
    office.click("Make volunteer")
    expect ann.send(Server.people.list()) fails e and e.kind is :forbidden
    office.click("Change ann@example.com")
    office.click("Disable")
    expect office.texts(css("tbody tr"))
      == ["Admin admin@example.com Admin Active", "ann ann@example.com Volunteer Disabled"]
    expect ann.send(Server.people.list()) fails e and e.kind is :signed_out
  })
}

test "an invitation that's withdrawn leaves the list, and its link stops working"
    with scenarios, test_tabs {
  play(() => {
    (office, since) = (signed_in("admin").open_tab("/people"), checkpoint())
    office.type("Their name", "Ann")
    office.type("Their email", "ann@example.com")
    office.click("Invite")
    admin = "Admin admin@example.com Admin Active"
    expect office.texts(css("tbody tr")) == [admin, "Ann ann@example.com Volunteer Invited"]

    tab = open_tab("/reset#{mailed_code("ann", since)}", browser: "Ann's phone")
    for label in ["Change ann@example.com", "Withdraw the invitation"] { office.click(label) }
    expect office.texts(css("tbody tr")) == [admin]
    tab.type("Password", "a-password")
    tab.click("Set password")
    expect tab.is_visible("This link has been used or has expired.")
  })
}

test "a coordinator invites and disables a volunteer, who can do neither" with scenarios {
  play(() => {
    (cora, _, since) = (invited("cora", :coordinator), invited("wen"), checkpoint())
    cora.send(Server.people.invite("vi", "vi@example.com", :volunteer))
    anonymous().send(Server.reset.set_password(mailed_code("vi", since), "a-password"))
    (vi, vi_id, wen_id) = (signed_in("vi"), id_of(cora, "vi"), id_of(cora, "wen"))
    expect vi.send(Server.people.invite("cy", "cy@example.com", :volunteer)) fails e
      and e.kind is :forbidden
    expect vi.send(Server.people.set_disabled(wen_id, true)) fails e and e.kind is :forbidden
    expect cora.send(Server.people.set_role(vi_id, :coordinator)) fails e and e.kind is :forbidden

    expect vi.send(Server.services.directory()) succeeds
    cora.send(Server.people.set_disabled(vi_id, true))
    expect vi.send(Server.services.directory()) fails e and e.kind is :signed_out
  })
}

test "a coordinator can't give a role, or change their equals or an admin" with scenarios {
  play(() => {
    (ann, _) = (invited("ann", :coordinator), invited("bo", :coordinator))
    inviting = Server.people.invite("cy", "cy@example.com", :coordinator)
    expect ann.send(inviting) fails e and e.kind is :forbidden
    for person in ann.send(Server.people.list()) {
      expect ann.send(Server.people.set_disabled(person.id, true)) fails e and e.kind is :forbidden
    }
  })
}

test "an admin can disable another, even the first, but not themselves" with scenarios {
  play(() => {
    (ann, first) = (invited("ann", :admin), signed_in("admin"))
    ann.send(Server.people.set_disabled(id_of(ann, "admin"), true))
    expect first.send(Server.people.list()) fails e and e.kind is :signed_out
    ann_id = id_of(ann, "ann")
    expect ann.send(Server.people.set_disabled(ann_id, true)) fails e and e.kind is :forbidden
  })
}
