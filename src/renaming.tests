// A manager's change to someone's name.
import test_tabs { BrowserTab, css }
import server/scenarios { kill, start, wait }
import ./account { signed_in }
import ./main { play }
import ./orders
import ./people { id_of, invited, listed, renaming, seen_by }
import ./roles { Role }
import ./support/crew { order_for, shown_batch }
import ./support/laundries { washed_batch }
import ./support/screens { field_errors }

with scenarios, test_tabs

fn expect_named(tab: BrowserTab, name: Str) {
  expect tab.has_text(css(".my-name"), name) and tab.has_text(css(".history small"), name)
}

test "a manager changes their own name, on past work too, and it outlasts a restart" {
  play(() => {
    manager = signed_in("manager")
    _ = manager.send(Server.orders.enter(order_for("Harbor", 95, 100)))
    (tab, order) = (manager.open_tab("/people"), manager.open_tab("/orders/101"))
    expect not tab.is_visible("Change manager@example.com")
    tab.click("Rename manager@example.com")
    for unfit in [Text("  "), "é".repeat(101)] {
      tab.type("Name", unfit)
      tab.click("Save")
      expect field_errors(tab) == ["Enter a name of up to 100 characters."]
    }

    tab.type("Name", "Works manager")
    tab.click("Save")
    expect tab.has_text(css(".my-name"), "Works manager") and not tab.is_visible("Save")
    wait(3s)
    expect_named(order, "Works manager")
    kill()
    start([])
    order.reload()
    expect_named(order, "Works manager")
  })
}

test "the server keeps a changed name to the limits of a new one" {
  play(() => {
    ((_, wes), manager) = (invited("wes", :washer), signed_in("manager"))
    longest = "é".repeat(100)
    call = manager.new_call(renaming(wes, "wes", longest))
    for unfit in [Text(""), Text("  "), "é".repeat(101)] {
      reply = manager.post("/_calls/people/rename", call.body.replace(longest, unfit))
      expect reply.contains("Enter a name of up to 100 characters.")
    }

    _ = manager.send(renaming(wes, "wes", longest))
    expect listed(manager, wes).name == longest
  })
}

test "nobody else can change a name, even their own" {
  play(() => {
    (ann, ann_id) = invited("ann", each(Role.newcomer, Role.washer, Role.inspector, Role.planner))
    (_, wes) = invited("wes", :washer)
    expect ann.send(renaming(ann_id, "ann", "Amy")) fails e and e.kind is :forbidden
    expect ann.send(renaming(wes, "wes", "Amy")) fails e and e.kind is :forbidden
  })
}

test "two people may share a name, and their work stays with their own accounts" {
  play(() => {
    (team, manager) = (washed_batch(), signed_in("manager"))
    team.wash_and_divide(2, 40, 0, 0)
    (wes, ida) = (id_of(manager, "wes"), id_of(manager, "ida"))
    _ = manager.send(renaming(wes, "wes", "ida"))
    _ = manager.send(renaming(ida, "ida", "Ida B"))
    expect shown_batch(manager, 2).progress is :divided(verdict)
      and verdict.washed.name == "ida"
      and verdict.inspected.name == "Ida B"
  })
}

test "a late change doesn't undo a newer name, or name someone whose invitation was withdrawn" {
  play(() => {
    manager = signed_in("manager")
    manager.send(Server.people.invite("wes", "wes@example.com", :washer))
    wes = id_of(manager, "wes")
    withdrawing = Server.people.withdraw(seen_by(manager, wes))
    _ = manager.send(renaming(wes, "wes", "Wesley"))
    expect manager.send(renaming(wes, "wes", "Les")) fails e and e.code == "changed_elsewhere"

    // A new name doesn't put a menu out of date.
    manager.send(withdrawing)
    expect manager.send(renaming(wes, "Wesley", "Les")) fails e and e.kind is :not_found
  })
}
