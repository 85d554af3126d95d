// Running a batch again. late_presses.tests has the presses that it overtakes, or that overtake it.
import tasks
import test_tabs { BrowserTab, css }
import server/scenarios { becomes_true, kill, start, wait }
import ../share/tally { Tally }
import ./account { signed_in }
import ./main { play }
import ./people { invited }
import ./support/crew { dividing, finishing, recounting, running_again, shown_batch, whole_order }
import ./support/laundries { both_in_machines, one_in_a_machine, three_rewashes }
import ./support/screens { batches_in, is_told, wash_by_wash }

with scenarios, test_tabs

// ## On the server

test "a batch that's run again begins its next wash, and its order stays as it was" {
  play(() => {
    (team, (will, _)) = (one_in_a_machine(), invited("will", :washer))
    before = whole_order(will, 101)
    wait(40m)
    will.send(running_again(will, 1))
    kill()
    start([])
    after = whole_order(will, 101)
    expect after.summary == before.summary and after.history == before.history
    expect after.batches is [first, second]
      and second == before.batches[1]
      and (first.number, first.pairs, first.wash) == (1, 100, 2)
      and first.progress is :washing(started)
      and started.name == "will"
      and started.at - before.batches[0].queued_at >= 40m
  })
}

test "only a washer or a manager runs a batch again, in a machine and of an open order" {
  play(() => {
    team = one_in_a_machine()
    press = running_again(team.washer, 1)
    for other in [copy team.inspector, copy team.planner] {
      expect other.send(press) fails e and e.message == "Only a washer can start or finish a wash."
    }

    team.close(101, true)
    expect team.washer.send(press) fails e
      and e.message == "Order 101 has been closed. A planner can reopen it."
    team.close(101, false)
    expect team.washer.send(running_again(team.washer, 2)) fails e
      and e.message == "Batch 2 is still waiting to be washed."
    expect shown_batch(team.washer, 1).wash == 1

    signed_in("manager").send(press)
    late_press = running_again(team.washer, 1)
    team.finish(1)
    expect team.washer.send(late_press) fails e
      and e.message == "wes has already finished washing batch 1."
    expect shown_batch(team.washer, 1).wash == 2
  })
}

test "a batch isn't run again beyond its wash limit, and the limit can't then go below it" {
  play(() => {
    team = one_in_a_machine()
    press = running_again(team.washer, 1)
    team.set_wash_limit(1)
    expect team.washer.send(press) fails e
      and e.message == "Batch 1 is already on wash 1, and its fabric can't bear another."
    team.set_wash_limit(2)
    team.washer.send(press)
    expect team.washer.send(running_again(team.washer, 1)) fails e
      and e.message == "Batch 1 is already on wash 2, and its fabric can't bear another."
    team.put_back(1)
    expect team.set_wash_limit(1) fails e and e.message.contains("already been sent to wash 2")
  })
}

test "of two washers who run a batch again and one who finishes it together, one is accepted" {
  play(() => {
    team = one_in_a_machine()
    washers = ["will", "wyn", "walt"].map(name => invited(name, :washer).0)
    presses = [
      running_again(team.washer, 1),
      running_again(team.washer, 1),
      finishing(team.washer, 1),
    ]
    simulate(only: [], () => {
      statuses = tasks.map_index(3, i => washers[i].post_call(presses[i]).status())
      expect statuses.count(status => status == 200) == 1
      batch = shown_batch(team.washer, 1)
      if statuses[2] == 200 {
        expect batch.wash == 1 and batch.progress is :washed(_)
      } else {
        expect batch.wash == 2 and batch.progress is :washing(_)
      }
    })
  })
}

test "a press adds one wash, even if the server crashes or its disk fails" {
  play(() => {
    team = one_in_a_machine()
    press = running_again(team.washer, 1)
    same_call = team.washer.with_header("idempotency-key", "first-press")
    _ = simulate(() => same_call.post_call(press))
    same_call.send(press)
    expect shown_batch(team.washer, 1).wash == 2
  })
}

test "put back, it's a rewash that can't be recounted, and can be combined with another" {
  play(() => {
    team = one_in_a_machine()
    team.run_again(1)
    team.put_back(1)
    waiting = shown_batch(team.washer, 1)
    expect waiting.wash == 2 and waiting.progress is :waiting(_)
    expect team.planner.send(recounting(1, 100, each(0, 99))) fails e
      and e.message.starts_with("A rewash can't be recounted.")

    team.wash_and_divide(2, 88, 12, 0)
    team.combine([1, 3])
    expect team.on_floor() == [(4, 112)] and shown_batch(team.washer, 4).wash == 2
    expect whole_order(team.washer, 101).summary.tally
      == Tally { received: 200, passed: 88, unfinished: 112 }
  })
}

test "a rewash that's run again keeps its notes, and queues from then" {
  play(() => {
    team = three_rewashes()
    team.combine([5, 6])
    for batch in [7, 4] {
      wait(1m)
      team.run_again_and_put_back(batch)
    }

    expect team.on_floor() == [(7, 28), (4, 12)]
    (combined, sent_back) = (shown_batch(team.washer, 7), shown_batch(team.washer, 4))
    expect (sent_back.wash, sent_back.parent, sent_back.sent_back_for) == (3, 1, "Too dark")
    expect combined.wash == 3 and combined.replaces == [5, 6]
    expect combined.carried_notes.map(it => it.note) == ["Streaks"]
  })
}

// ## The button, on the floor and on the batch's screen

test "a washer is asked first, and the batch then stays under Washing on its next wash" {
  play(() => {
    (team, (will, _)) = (one_in_a_machine(), invited("will", :washer))
    before = shown_batch(will, 1)
    wait(40m)
    tab = will.open_tab(each("/floor", "/batches/1"))
    tab.click("Run again batch 1")
    expect tab.is_visible("That ends wash 1, and starts wash 2 of 5. This can't be undone.")
    tab.click("Cancel")
    expect shown_batch(will, 1) == before

    tab.click("Run again batch 1")
    tab.set_network(each(:ok, :lost_reply(1)))
    tab.click("Run it again")
    wait(20s)
    expect tab.is_visible("Wash 2 of 5") and not is_told(tab, "Nothing was saved")
    tab.visit("/floor")
    expect batches_in(tab, "washing") == ["Batch 1 100 pairs"]
    expect tab.texts(css(".lane-washing .wash-count")) == ["Wash 2 of 5"]
    expect tab.has_text(css(".lane-washing"), "Started by will")
    expect team.on_floor() == [(1, 100), (2, 100)]
  })
}

test "it's only offered to washers and managers, in a machine and before the last wash" {
  play(() => {
    team = one_in_a_machine(wash_limit: 2)
    screen = each("/floor", "/batches/1")
    for other in [copy team.planner, copy team.inspector] {
      expect not other.open_tab(screen).is_visible("Run again")
    }

    tab = signed_in("manager").open_tab(screen)
    expect tab.count(css("button", text: "Run again")) == 1
    tab.click("Run again batch 1")
    tab.click("Run it again")
    expect tab.is_visible("Finish batch 1") and tab.count(css("button", text: "Run again")) == 0
  })
}

test "the question goes with its screen, and doesn't come back with it" {
  play(() => {
    team = one_in_a_machine()
    (first, link) = each(("/floor", "Batch 1"), ("/batches/1", "Back to the floor"))
    tab = team.washer.open_tab(first)
    tab.click(link)
    tab.click("Run again batch 1")
    tab.back()
    expect tab.address() == first and not tab.is_visible("Run it again")
    tab.forward()
    expect tab.is_visible("Run again batch 1") and not tab.is_visible("Run it again")
  })
}

test "the question also goes if its batch is removed from under its screen" {
  play(() => {
    team = both_in_machines()
    tab = team.washer.open_tab("/batches/1")
    tab.click("Run again batch 1")
    team.put_back(1)
    team.recount(1, 100, 0)
    expect becomes_true(5s, () => tab.is_visible("There's no batch 1."))
    tab.click("Go to the board")
    expect tab.is_visible("Orders in the laundry") and not tab.is_visible("Run it again")
  })
}

test "a slow answer about one batch doesn't close the question about the next" {
  play(() => {
    team = both_in_machines()
    tab = team.washer.open_tab("/floor")
    tab.set_network(:late_request(3s))
    tab.click("Run again batch 1")
    tab.click("Run it again")
    tab.press("escape")
    tab.click("Run again batch 2")
    wait(10s)
    expect shown_batch(team.washer, 1).wash == 2 and tab.is_visible("Run batch 2 again?")
  })
}

// ## What the screens show afterward

fn reruns(tab: BrowserTab) -> List<Text> { tab.texts(css(".reruns li")) }

test "the order's figures and history stay, and its pairs are sent back from the earlier wash" {
  play(() => {
    team = one_in_a_machine()
    team.run_again(1)
    kill()
    start([])
    expect wash_by_wash(team) == [[200, 0, 0, 100, 100], [100, 0, 0, 100, 0]]
    order = whole_order(team.planner, 101)
    expect order.summary.tally == Tally { received: 200, unfinished: 200 }
    expect order.history.size == 1 and order.batches.size == 2
    expect team.washer.open_tab("/floor").texts(css(".lane-washing .badge")) == ["20 to spare"]
  })
}

test "a batch that's run again twice and then divided still shows both times" {
  play(() => {
    (team, (will, _)) = (one_in_a_machine(), invited("will", :washer))
    expect reruns(will.open_tab("/batches/1")).is_empty()
    for washer in [copy will, copy team.washer] {
      wait(40m)
      washer.send(running_again(washer, 1))
    }

    will.send(finishing(will, 1))
    team.inspector.send(dividing(1, 90, 7, 3))
    tab = team.inspector.open_tab("/batches/3")
    expect tab.is_visible("7 pairs") and tab.is_visible("Wash 4 of 5") and reruns(tab).is_empty()
    tally = whole_order(will, 101).summary.tally
    expect tally == Tally { received: 200, passed: 90, spoiled: 3, unfinished: 107 }
    expect tally.spare(180) == 17
    expect wash_by_wash(team)
      == [[200, 0, 0, 100, 100], [100, 0, 0, 0, 100], [100, 90, 3, 0, 7], [7, 0, 0, 7, 0]]
    tab.visit("/batches/1")
    expect reruns(tab) == [
      "For wash 2 Run again by will, Mar 1, 2027, 9:40 AM",
      "For wash 3 Run again by wes, Mar 1, 2027, 10:20 AM",
    ]
  })
}

test "the earlier wash still counts once the batch has been put back and combined, and then split" {
  play(() => {
    team = one_in_a_machine()
    team.run_again(1)
    team.put_back(1)
    tab = team.planner.open_tab("/batches/1")
    expect tab.is_visible("Wash 2 of 5") and not tab.is_visible("Was it miscounted?")

    team.wash_and_divide(2, 88, 12, 0)
    team.combine([1, 3])
    expect wash_by_wash(team) == [[200, 88, 0, 0, 112], [112, 0, 0, 112, 0]]
    team.split(4, 100)
    expect wash_by_wash(team) == [[200, 88, 0, 0, 112], [112, 0, 0, 112, 0]]
    tab.visit("/batches/1")
    expect reruns(tab).size == 1 and tab.is_visible("Where its pairs went")
  })
}

test "a rewash that's run again is only counted from its own first wash" {
  play(() => {
    team = three_rewashes()
    team.combine([5, 6])
    for batch in [4, 7] { team.run_again_and_put_back(batch) }
    team.split(7, 20)
    expect wash_by_wash(team) == [[300, 257, 3, 0, 40], [40, 0, 0, 0, 40], [40, 0, 0, 40]]
    expect reruns(team.washer.open_tab("/batches/4")) is [only] and only.starts_with("For wash 3")
  })
}
