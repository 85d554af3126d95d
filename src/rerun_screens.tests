// What the screens show once a batch has been run again.
import test_tabs { BrowserTab, css }
import server/scenarios { kill, start, wait }
import ../share/tally { Tally }
import ./main { play }
import ./people { invited }
import ./support/crew { dividing, finishing, running_again, whole_order }
import ./support/laundries { one_in_a_machine, three_rewashes }
import ./support/screens { wash_by_wash }

with scenarios, test_tabs

fn reruns(tab: BrowserTab) -> List<Text> { tab.texts(css(".reruns li")) }

test "the order's figures and history stay, and its pairs are sent back from the earlier wash" {
  play(() => {
    team = one_in_a_machine()
    team.run_again(1)
    kill()
    start([])
    expect wash_by_wash(team) == [[200, 0, 0, 100, 100], [100, 0, 0, 100, 0]]
    order = whole_order(team.planner, 101)
    expect order.summary.tally == Tally { received: 200, unfinished: 200 }
    expect order.history.size == 1 and order.batches.size == 2
    expect team.washer.open_tab("/floor").texts(css(".lane-washing .badge")) == ["20 to spare"]
  })
}

test "a batch that's run again twice and then divided still shows both times" {
  play(() => {
    (team, (will, _)) = (one_in_a_machine(), invited("will", :washer))
    expect reruns(will.open_tab("/batches/1")).is_empty()
    for washer in [copy will, copy team.washer] {
      wait(40m)
      washer.send(running_again(washer, 1))
    }

    will.send(finishing(will, 1))
    team.inspector.send(dividing(1, 90, 7, 3))
    tab = team.inspector.open_tab("/batches/3")
    expect tab.is_visible("7 pairs") and tab.is_visible("Wash 4 of 5") and reruns(tab).is_empty()
    tally = whole_order(will, 101).summary.tally
    expect tally == Tally { received: 200, passed: 90, spoiled: 3, unfinished: 107 }
    expect tally.spare(180) == 17
    expect wash_by_wash(team)
      == [[200, 0, 0, 100, 100], [100, 0, 0, 0, 100], [100, 90, 3, 0, 7], [7, 0, 0, 7, 0]]
    tab.visit("/batches/1")
    expect reruns(tab) == [
      "For wash 2 Run again by will, Mar 1, 2027, 9:40 AM",
      "For wash 3 Run again by wes, Mar 1, 2027, 10:20 AM",
    ]
  })
}

test "the earlier wash still counts once the batch has been put back and combined, and then split" {
  play(() => {
    team = one_in_a_machine()
    team.run_again(1)
    team.put_back(1)
    tab = team.planner.open_tab("/batches/1")
    expect tab.is_visible("Wash 2 of 5") and not tab.is_visible("Was it miscounted?")

    team.wash_and_divide(2, 88, 12, 0)
    team.combine([1, 3])
    expect wash_by_wash(team) == [[200, 88, 0, 0, 112], [112, 0, 0, 112, 0]]
    team.split(4, 100)
    expect wash_by_wash(team) == [[200, 88, 0, 0, 112], [112, 0, 0, 112, 0]]
    tab.visit("/batches/1")
    expect reruns(tab).size == 1 and tab.is_visible("Where its pairs went")
  })
}

test "a rewash that's run again is only counted from its own first wash" {
  play(() => {
    team = three_rewashes()
    team.combine([5, 6])
    for batch in [4, 7] { team.run_again_and_put_back(batch) }
    team.split(7, 20)
    expect wash_by_wash(team) == [[300, 257, 3, 0, 40], [40, 0, 0, 0, 40], [40, 0, 0, 40]]
    expect reruns(team.washer.open_tab("/batches/4")) is [only] and only.starts_with("For wash 3")
  })
}
