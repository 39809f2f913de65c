import test_tabs { open_tab }
import server/scenarios { anonymous, checkpoint }
import ../share/roles { Role }
import ./main { play }
import ./reset
import ./sign_ins { id_of, invited, mailed_code, signed_in }

test "a manager invites another, demotes them, and disables them" with scenarios, test_tabs {
  play(() => {
    (office, since) = (signed_in("admin").open_tab("/account"), checkpoint())
    office.click("People")
    office.type("Their name", "ann")
    office.type("Their email", "ann@example.com")
    office.type("Their role", "Manager")
    office.click("Invite")
    anonymous().send(Server.reset.set_password(mailed_code("ann", since), "a-password"))

    ann = signed_in("ann")
    expect ann.send(Server.people.list()).size == 2
    office.click("Change ann@example.com")
    office.click("Change role to Darkroom")
    expect ann.send(Server.people.list()) fails e and e.kind is :forbidden
    office.click("Change ann@example.com")
    office.click("Disable")
    expect ann.send(Server.people.list()) fails e and e.kind is :signed_out
  })
}

test "nobody else can invite, give a role or disable" with scenarios, test_tabs {
  role = each(Role.printer, Role.darkroom)
  play(() => {
    ((ann, ann_id), (_, bo_id)) = (invited("ann", role), invited("bo"))
    expect not ann.open_tab("/").is_visible("People")
    for call in [
      Server.people.invite("cy", "cy@example.com", :printer),
      Server.people.set_role(ann_id, :manager),
      Server.people.set_disabled(bo_id, true),
      Server.people.withdraw(bo_id),
    ] {
      expect ann.send(call) fails e and e.kind is :forbidden
    }
  })
}

test "a manager can disable another, even the first, but not themselves" with scenarios {
  play(() => {
    ((ann, ann_id), first) = (invited("ann", :manager), signed_in("admin"))
    ann.send(Server.people.set_disabled(id_of(ann, "admin"), true))
    expect first.send(Server.people.list()) fails e and e.kind is :signed_out
    expect ann.send(Server.people.set_disabled(ann_id, true)) fails e and e.kind is :forbidden
  })
}
