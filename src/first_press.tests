// On a screen that's up to date, one press is enough, whatever other people did while it was open.
import test_tabs { BrowserTab, css }
import server/scenarios { wait }
import ./floor
import ./laundry { one_in_a_machine, seen_wash, shown_batch, starting }
import ./main { play }
import ./people { invited }

with scenarios, test_tabs

fn warnings(tab: BrowserTab) -> List<Text> { tab.texts(css("[role=alert]")) }

test "Finish and Put back work the first time, after someone else's put back and start" {
  play(() => {
    (team, (will, _)) = (one_in_a_machine(), invited("will", :washer))
    (screen, is_hidden) = each(("/batches/1", false), ("/floor", true))
    tab = will.open_tab(screen)
    if is_hidden { tab.hide() }
    team.washer.send(Server.floor.put_back(seen_wash(team.washer, 1)))
    wait(1m)
    team.washer.send(starting(1))
    wait(40m)
    if is_hidden { tab.show() }
    wait(10s)
    if each(true, false) {
      tab.click("Finish batch 1")
      expect shown_batch(will, 1).progress is :washed(_)
    } else {
      tab.click("Put back batch 1")
      expect shown_batch(will, 1).progress is :waiting(_)
    }

    expect warnings(tab).is_empty()
  })
}
