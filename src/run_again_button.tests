// Running a batch again, from the floor and from its own screen.
import test_tabs { css }
import server/scenarios { wait }
import ./account { signed_in }
import ./main { play }
import ./people { invited }
import ./support/crew { shown_batch }
import ./support/laundries { one_in_a_machine }
import ./support/screens { batches_in, is_told }

with scenarios, test_tabs

test "a washer is asked first, and the batch then stays under Washing on its next wash" {
  play(() => {
    (team, (will, _)) = (one_in_a_machine(), invited("will", :washer))
    before = shown_batch(will, 1)
    wait(40m)
    tab = will.open_tab(each("/floor", "/batches/1"))
    tab.click("Run again batch 1")
    expect tab.is_visible("That ends wash 1, and starts wash 2 of 5. This can't be undone.")
    tab.click("Cancel")
    expect shown_batch(will, 1) == before

    tab.click("Run again batch 1")
    tab.set_network(each(:ok, :lost_reply(1)))
    tab.click("Run it again")
    wait(20s)
    expect tab.is_visible("Wash 2 of 5") and not is_told(tab, "Nothing was saved")
    tab.visit("/floor")
    expect batches_in(tab, "washing") == ["Batch 1 100 pairs"]
    expect tab.texts(css(".lane-washing .wash-count")) == ["Wash 2 of 5"]
    expect tab.has_text(css(".lane-washing"), "Started by will")
    expect team.on_floor() == [(1, 100), (2, 100)]
  })
}

test "it's only offered to washers and managers, in a machine and before the last wash" {
  play(() => {
    team = one_in_a_machine(wash_limit: 2)
    screen = each("/floor", "/batches/1")
    for other in [copy team.planner, copy team.inspector] {
      expect not other.open_tab(screen).is_visible("Run again")
    }

    tab = signed_in("manager").open_tab(screen)
    expect tab.count(css("button", text: "Run again")) == 1
    tab.click("Run again batch 1")
    tab.click("Run it again")
    expect tab.is_visible("Finish batch 1") and tab.count(css("button", text: "Run again")) == 0
  })
}

test "of two washers who are asked together, the second to confirm is refused and told" {
  play(() => {
    limit = each(5, 2)
    (team, (will, _)) = (one_in_a_machine(wash_limit: limit), invited("will", :washer))
    screen = each("/floor", "/batches/1")
    (first, second) = (team.washer.open_tab(screen), will.open_tab(screen))
    first.click("Run again batch 1")
    second.click("Run again batch 1")
    first.click("Run it again")
    wait(each(0s, 20m))
    second.click("Run it again")
    expect is_told(
      second,
      if limit == 5 {
        "that wash is no longer under way. Batch 1 is now on wash 2."
      } else {
        "Batch 1 is already on wash 2, and its fabric can't bear another."
      },
    )

    // Nor does insisting add a wash.
    wait(5s)
    second.click("Run it again")
    expect shown_batch(will, 1).wash == 2
  })
}

type Meanwhile = finished | put_back | closed

test "a washer is told if the batch has left the lane while they were being asked" {
  play(() => {
    team = one_in_a_machine()
    tab = signed_in("manager").open_tab(each("/floor", "/batches/1"))
    tab.click("Run again batch 1")
    meanwhile = each(Meanwhile.all)
    match meanwhile {
      :finished => team.finish(1)
      :put_back => team.put_back(1)
      :closed => team.close(101, true)
    }

    wait(5s)
    tab.click("Run it again")
    expect is_told(tab, match meanwhile {
      :finished => "wes has already finished washing batch 1."
      :put_back => "Batch 1 is still waiting to be washed."
      :closed => "Order 101 has been closed."
    })

    expect shown_batch(team.washer, 1).wash == 1
  })
}

test "a late Finish or Put back for the earlier wash is refused, and the washer is told" {
  play(() => {
    team = one_in_a_machine()
    slow = signed_in("manager").open_tab(each("/floor", "/batches/1"))
    slow.set_network(:late_request(2s))
    slow.click(each("Finish batch 1", "Put back batch 1"))
    team.run_again(1)
    wait(5s)
    expect is_told(slow, "this has changed since you saw it")
    batch = shown_batch(team.washer, 1)
    expect batch.wash == 2 and batch.progress is :washing(_)
  })
}

test "Finish stays one press, for whoever ran it again and for someone who watched" {
  play(() => {
    team = one_in_a_machine()
    screen = each("/floor", "/batches/1")
    tabs = [team.washer.open_tab(screen), signed_in("manager").open_tab(screen)]
    tabs[0].click("Run again batch 1")
    tabs[0].click("Run it again")
    wait(3s)
    tabs[each(0, 1)].click("Finish batch 1")
    batch = shown_batch(team.washer, 1)
    expect batch.wash == 2 and batch.progress is :washed(_)
  })
}
