import calls { ExportCall }
import tasks
import test_tabs { css, open_tab }
import server/scenarios { TestClient, anonymous, becomes_true, checkpoint }
import ./account { join_by_form, mailed_code, signed_in }
import ./main { play }
import ./people
import ./reset
import ./roles { Role }

// Returns someone whom the manager has invited, and their account's id.
pub fn invited(name: Str, role: Role = :newcomer) -> (TestClient, Text) {
  (manager, since) = (signed_in("manager"), checkpoint())
  manager.send(Server.people.invite(name, "{name}@example.com", role))
  anonymous().send(Server.reset.set_password(mailed_code(name, since), "a-password"))
  (signed_in(name), id_of(manager, name))
}

pub fn listed(staff: TestClient, id: Str) -> Person {
  everyone = staff.send(Server.people.list())
  copy (everyone.first_where(it => it.id == id) else panic("not listed"))
}

// What a menu would go by, if `staff` opened it now.
pub fn seen_by(staff: TestClient, id: Str) -> Seen<Access> {
  Person { role, is_disabled, .. } = listed(staff, id)
  Seen.of(Access { id, role, is_disabled })
}

pub fn id_of(staff: TestClient, name: Str) -> Text {
  everyone = staff.send(Server.people.list())
  copy (everyone.first_where(it => it.email == "{name}@example.com") else panic("not listed")).id
}

pub fn renaming(id: Str, was: Str, now: Str) -> ExportCall<UserName> {
  Server.people.rename(id, Edit<UserName>.of(was, now))
}

test "a manager invites another, demotes them, and disables them" with scenarios, test_tabs {
  play(() => {
    (office, since) = (signed_in("manager").open_tab("/"), checkpoint())
    office.click("People")
    office.type("Their name", "ann")
    office.type("Their email", "ann@example.com")
    office.type("Their role", "manager")
    office.click("Invite")
    anonymous().send(Server.reset.set_password(mailed_code("ann", since), "a-password"))

    ann = signed_in("ann")
    expect ann.send(Server.people.list()).size == 2
    office.click("Change ann@example.com")
    office.click("Make washer")
    expect ann.send(Server.people.list()) fails e and e.kind is :forbidden
    office.click("Change ann@example.com")
    office.click("Disable")
    expect ann.send(Server.people.list()) fails e and e.kind is :signed_out
  })
}

test "a newcomer sees the board once a manager gives them a role" with scenarios, test_tabs {
  play(() => {
    tab = open_tab("/")
    join_by_form(tab, "bo")
    expect tab.is_visible("You've joined. Now ask a manager to give you a role.")
    office = signed_in("manager").open_tab("/people")
    expect office.texts(css(".alert")) == ["1 newcomer is waiting for a role."]
    office.click("Change bo@example.com")
    office.click("Make inspector")
    expect becomes_true(15s, () => tab.is_visible("Orders in the laundry"))
    expect tab.is_visible("Inspector")
    expect not tab.is_visible("People")
  })
}

test "only a manager can invite someone, give a role or disable an account" with scenarios {
  play(() => {
    (ann, ann_id) = invited("ann", each(Role.newcomer, Role.washer, Role.inspector, Role.planner))
    ((_, bo_id), manager) = (invited("bo"), signed_in("manager"))
    inviting = Server.people.invite("cy", "cy@example.com", :washer)
    expect ann.send(inviting) fails e and e.kind is :forbidden
    expect ann.send(Server.people.set_role(seen_by(manager, ann_id), :manager)) fails e
      and e.kind is :forbidden
    expect ann.send(Server.people.set_disabled(seen_by(manager, bo_id), true)) fails e
      and e.kind is :forbidden
  })
}

test "a manager can disable another, even the first, but not themselves" with scenarios {
  play(() => {
    ((ann, ann_id), first) = (invited("ann", :manager), signed_in("manager"))
    ann.send(Server.people.set_disabled(seen_by(ann, id_of(ann, "manager")), true))
    expect first.send(Server.people.list()) fails e and e.kind is :signed_out
    expect ann.send(Server.people.set_disabled(seen_by(ann, ann_id), true)) fails e
      and e.kind is :forbidden
  })
}

test "an open screen follows its owner's new role, and is hidden once they're disabled"
    with scenarios, test_tabs {
  play(() => {
    ((ann, ann_id), manager) = (invited("ann", :planner), signed_in("manager"))
    tab = ann.open_tab("/")
    expect tab.is_visible("New order")
    manager.send(Server.people.set_role(seen_by(manager, ann_id), :washer))
    expect becomes_true(1m, () => tab.is_visible("Washer") and not tab.is_visible("New order"))
    manager.send(Server.people.set_disabled(seen_by(manager, ann_id), true))
    expect becomes_true(1m, () => tab.is_visible("Your session has ended."))
    expect not tab.is_visible("Orders in the laundry")
  })
}

test "of two managers who change an account together, one is refused" with scenarios {
  play(() => {
    ((ann, _), (_, wes), first) =
      (invited("ann", :manager), invited("wes", :washer), signed_in("manager"))
    seen = seen_by(ann, wes)
    simulate(only: [], () => {
      replies = tasks.map_index(2, i => {
        if i == 0 {
          ann.post_call(Server.people.set_role(seen, :planner))
        } else {
          first.post_call(Server.people.set_disabled(seen, true))
        }
      })

      expect replies.count(reply => reply.contains("That account has just changed")) == 1
      Person { role, is_disabled, .. } = listed(ann, wes)
      expect (role, is_disabled)
        == (if replies[0].status() == 200 { (Role.planner, false) } else { (Role.washer, true) })
    })
  })
}
