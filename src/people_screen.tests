// The menus on People, while another manager changes the same account.
import test_tabs { BrowserTab, css }
import server/scenarios { TestClient, wait }
import ./account { signed_in }
import ./main { play }
import ./people
import ./people { invited, listed }

with scenarios, test_tabs

const wes_menu = "Change wes@example.com"

fn items(tab: BrowserTab) -> List<Text> { tab.texts(css("[role=menuitem]")) }

// A hand goes to where an item was, whatever it says by now.
fn press_item(tab: BrowserTab, position: Int) { tab.click(items(tab)[position]) }

fn is_told(tab: BrowserTab) -> Bool { tab.has_text(css("body"), "That account has just changed") }

test "a press on Disable doesn't let in someone whom another manager has just disabled" {
  play(() => {
    ((ann, _), (_, wes)) = (invited("ann", :manager), invited("wes", :washer))
    tab = signed_in("manager").open_tab("/people")
    tab.click(wes_menu)
    position = items(tab).find("Disable") else panic("it's offered")
    ann.send(Server.people.set_disabled(wes, true))
    wait(3s)
    press_item(tab, position)
    expect listed(ann, wes).is_disabled and is_told(tab)

    tab.click(wes_menu)
    tab.click("Enable")
    expect not listed(ann, wes).is_disabled and not is_told(tab)
  })
}

test "a new role that arrives late doesn't replace the one that another manager has given" {
  play(() => {
    ((ann, _), (_, wes)) = (invited("ann", :manager), invited("wes", :washer))
    tab = signed_in("manager").open_tab("/people")
    tab.click(wes_menu)
    tab.set_network(:late_request(1s))
    tab.click("Make inspector")
    ann.send(Server.people.set_role(wes, :planner))
    wait(5s)
    expect listed(ann, wes).role == :planner and is_told(tab)
  })
}
