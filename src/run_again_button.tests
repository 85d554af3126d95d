// Running a batch again, from the floor and from its own screen.
import test_tabs { css }
import server/scenarios { wait }
import ./account { signed_in }
import ./main { play }
import ./people { invited }
import ./support/crew { shown_batch }
import ./support/laundries { one_in_a_machine }
import ./support/screens { batches_in, is_told }

with scenarios, test_tabs

test "a washer is asked first, and the batch then stays under Washing on its next wash" {
  play(() => {
    (team, (will, _)) = (one_in_a_machine(), invited("will", :washer))
    before = shown_batch(will, 1)
    wait(40m)
    tab = will.open_tab(each("/floor", "/batches/1"))
    tab.click("Run again batch 1")
    expect tab.is_visible("That ends wash 1, and starts wash 2 of 5. This can't be undone.")
    tab.click("Cancel")
    expect shown_batch(will, 1) == before

    tab.click("Run again batch 1")
    tab.set_network(each(:ok, :lost_reply(1)))
    tab.click("Run it again")
    wait(20s)
    expect tab.is_visible("Wash 2 of 5") and not is_told(tab, "Nothing was saved")
    tab.visit("/floor")
    expect batches_in(tab, "washing") == ["Batch 1 100 pairs"]
    expect tab.texts(css(".lane-washing .wash-count")) == ["Wash 2 of 5"]
    expect tab.has_text(css(".lane-washing"), "Started by will")
    expect team.on_floor() == [(1, 100), (2, 100)]
  })
}

test "it's only offered to washers and managers, in a machine and before the last wash" {
  play(() => {
    team = one_in_a_machine(wash_limit: 2)
    screen = each("/floor", "/batches/1")
    for other in [copy team.planner, copy team.inspector] {
      expect not other.open_tab(screen).is_visible("Run again")
    }

    tab = signed_in("manager").open_tab(screen)
    expect tab.count(css("button", text: "Run again")) == 1
    tab.click("Run again batch 1")
    tab.click("Run it again")
    expect tab.is_visible("Finish batch 1") and tab.count(css("button", text: "Run again")) == 0
  })
}
