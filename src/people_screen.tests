// The menus on People, while another manager changes the same account.
import test_tabs { BrowserTab, css }
import server/scenarios { wait }
import ./account { signed_in }
import ./main { play }
import ./people { id_of, invited, listed, seen_by }
import ./support/screens { is_told }

with scenarios, test_tabs

const wes_menu = "Change wes@example.com"
const out_of_date = "That account has just changed"

fn items(tab: BrowserTab) -> List<Text> { tab.texts(css("[role=menuitem]")) }

// A hand goes to where an item was, whatever it says by now.
fn press_item(tab: BrowserTab, position: Int) { tab.click(items(tab)[position]) }

test "a press on Disable doesn't let in someone whom another manager has just disabled" {
  play(() => {
    ((ann, _), (_, wes)) = (invited("ann", :manager), invited("wes", :washer))
    tab = signed_in("manager").open_tab("/people")
    tab.click(wes_menu)
    position = items(tab).find("Disable") else panic("it's offered")
    ann.send(Server.people.set_disabled(seen_by(ann, wes), true))
    wait(3s)
    press_item(tab, position)
    expect listed(ann, wes).is_disabled and is_told(tab, out_of_date)

    tab.click(wes_menu)
    tab.click("Enable")
    expect not listed(ann, wes).is_disabled and not is_told(tab, out_of_date)
  })
}

test "a new role that arrives late doesn't replace the one that another manager has given" {
  play(() => {
    ((ann, _), (_, wes)) = (invited("ann", :manager), invited("wes", :washer))
    tab = signed_in("manager").open_tab("/people")
    tab.click(wes_menu)
    tab.set_network(:late_request(1s))
    tab.click("Make inspector")
    ann.send(Server.people.set_role(seen_by(ann, wes), :planner))
    wait(5s)
    expect listed(ann, wes).role == :planner and is_told(tab, out_of_date)
  })
}

// When the other manager's change is saved.
type Timing = while_open | while_on_its_way

test "no item of a menu that's out of date saves anything, and each says so" {
  set_time_limit(2m)
  play(() => {
    (ann, tab) = (invited("ann", :manager).0, signed_in("manager").open_tab("/people"))

    // Someone who hasn't accepted yet has every kind of item.
    ann.send(Server.people.invite("wes", "wes@example.com", :washer))
    wes = id_of(ann, "wes")
    if each(false, true) {
      ann.send(Server.people.set_disabled(seen_by(ann, wes), true))
    }

    seen = seen_by(ann, wes)
    other_change = each(
      Server.people.set_role(seen, :planner),
      Server.people.set_disabled(seen, not seen.value.is_disabled),
    )

    wait(3s)
    tab.click(wes_menu)
    (offered, position, timing) = (items(tab), each(0..5), each(Timing.all))
    expect offered.size == 5
    if timing == :while_on_its_way {
      tab.set_network(:late_request(1s))
      press_item(tab, position)
    }

    ann.send(other_change)
    everyone = ann.send(Server.people.list())
    wait(5s)
    if timing == :while_open {
      expect items(tab) == offered
      press_item(tab, position)
    }

    expect ann.send(Server.people.list()) == everyone and is_told(tab, out_of_date)
  })
}

test "a change from before the menu was opened stops nothing, and nor does a lost reply" {
  play(() => {
    (ann, tab) = (invited("ann", :manager).0, signed_in("manager").open_tab("/people"))
    ann.send(Server.people.invite("wes", "wes@example.com", :washer))
    wes = id_of(ann, "wes")
    wait(3s)
    tab.click(wes_menu)
    tab.press("escape")
    ann.send(Server.people.set_role(seen_by(ann, wes), :planner))
    wait(3s)

    tab.click(wes_menu)
    tab.set_network(each(:ok, :lost_reply(1)))
    tab.click("Make washer")
    wait(45s)
    expect listed(ann, wes).role == :washer and not is_told(tab, out_of_date)
    tab.click(wes_menu)
    tab.click("Withdraw the invitation")
    expect not tab.is_visible(wes_menu) and not is_told(tab, out_of_date)
  })
}
