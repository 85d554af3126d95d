// A press on a batch or an order acts on what it was pressed for, however late it arrives. On a
// screen that's up to date, one press is enough, whatever other people did while it was open.
import calls { Seen }
import test_tabs { BrowserTab, css }
import server/scenarios { becomes_true, wait }
import ./account { signed_in }
import ./floor { Wash }
import ./main { play }
import ./people { id_of, invited, renaming }
import ./support/crew {
  Crew, crew, crew_with, dividing, order_for, putting_back, seen_wash, shown_batch, starting,
  whole_order,
}
import ./support/laundries {
  both_waiting, one_in_a_machine, roomy_and_harbor, three_rewashes, washed_batch,
}
import ./support/screens { is_told, warnings }

with scenarios, test_tabs

// ## A late Start

test "a washer whose press arrives second is told who has the batch" {
  play(() => {
    team = roomy_and_harbor()
    slow = signed_in("manager").open_tab("/floor")
    slow.set_network(:late_request(2s))
    slow.click("Start batch 7")
    team.start(7)
    wait(5s)
    expect is_told(slow, "Batch 7 is in the machine. wes started it.")
  })
}

test "a late Start doesn't begin the next wash, and the washer is told" {
  play(() => {
    (team, (will, _)) = (one_in_a_machine(), invited("will", :washer))
    tab = will.open_tab(each("/floor", "/batches/2"))
    tab.set_network(:late_request(8s))
    tab.click("Start batch 2")
    team.run_again_and_put_back(2)
    wait(10s)
    late = shown_batch(will, 2)
    expect late.wash == 2 and late.progress is :waiting(_)
    expect is_told(
      tab,
      "Nothing was saved, since that Start was for an earlier wash. Batch 2 is now waiting for wash 2.",
    )

    wait(2s)
    tab.click("Start batch 2")
    next = shown_batch(will, 2)
    expect next.wash == 2 and next.progress is :washing(start) and start.name == "will"
  })
}

test "a late Start is accepted if the batch was only started and put back" {
  play(() => {
    (team, (will, _)) = (one_in_a_machine(), invited("will", :washer))
    tab = will.open_tab(each("/floor", "/batches/2"))
    tab.set_network(:late_request(8s))
    tab.click("Start batch 2")
    team.start(2)
    team.put_back(2)
    wait(10s)
    batch = shown_batch(will, 2)
    expect batch.wash == 1 and batch.progress is :washing(start) and start.name == "will"
    expect warnings(tab).is_empty()
  })
}

test "a late Start for a replaced batch says where the pairs went" {
  play(() => {
    team = three_rewashes()
    tab = team.washer.open_tab("/floor")
    tab.set_network(:late_request(2s))
    tab.click("Start batch 5")
    team.split(5, 8)
    wait(5s)
    expect is_told(tab, "pia has put the pairs of batch 5 into batches 7 to 9.")
    expect tab.count(css(".lane-washing .batch")) == 0
  })
}

fn hold_down(tab: BrowserTab, button: Str) {
  box = tab.bounding_box(button)
  tab.point_at(button, box.width / 2.0, box.height / 2.0)
  tab.pointer_down()
}

test "a Start that's held down while the batch moves on a wash doesn't begin the new one" {
  play(() => {
    (team, (will, _)) = (both_waiting(), invited("will", :washer))
    tab = will.open_tab(each("/floor", "/batches/1"))
    hold_down(tab, "Start batch 1")

    // A hidden tab misses the turn in the machine, so it offers Start both before and after.
    tab.hide()
    team.run_again_and_put_back(1)
    tab.show()
    expect becomes_true(10s, () => tab.is_visible("Wash 2 of 5"))
    wait(2s)
    tab.pointer_up()
    expect shown_batch(will, 1).progress is :waiting(_)
  })
}

// ## A late Finish or Put back

test "putting a batch back doesn't undo someone's newer start" {
  play(() => {
    (team, (will, _)) = (crew(), invited("will", :washer))
    team.enter(order_for("Harbor", 90, 100))
    team.start(1)
    late_press = putting_back(will, 1)
    team.washer.send(late_press)
    will.send(starting(1))
    expect team.washer.send(late_press) fails e and e.code == "changed_elsewhere"
    expect shown_batch(will, 1).progress is :washing(started) and started.name == "will"
  })
}

test "a late press doesn't end a wash that has been put back and started again" {
  play(() => {
    team = roomy_and_harbor()
    team.start(7)
    slow = signed_in("manager").open_tab(each("/floor", "/batches/7"))
    slow.set_network(:late_request(1s))
    slow.click(each("Finish batch 7", "Put back batch 7"))
    team.put_back(7)
    team.start(7)
    wait(5s)
    expect shown_batch(team.washer, 7).progress is :washing(_)
  })
}

test "a press for the earlier wash is refused, and the batch stays in the machine" {
  play(() => {
    team = one_in_a_machine()
    seen = seen_wash(team.washer, 1)
    team.washer.send(Server.floor.run_again(seen))

    // The second is the earlier wash as it would be if the clock hadn't moved.
    started_at = seen_wash(team.washer, 1).value.started_at
    late = each(seen, Seen.of(Wash { ..seen.value, started_at }))
    for call in [
      Server.floor.run_again(late),
      Server.floor.finish_wash(late),
      Server.floor.put_back(late),
    ] {
      expect team.washer.send(call) fails e and e.code == "changed_elsewhere"
    }

    batch = shown_batch(team.washer, 1)
    expect batch.wash == 2 and batch.progress is :washing(_)
  })
}

test "a late Finish or Put back for the earlier wash is refused, and the washer is told" {
  play(() => {
    team = one_in_a_machine()
    slow = signed_in("manager").open_tab(each("/floor", "/batches/1"))
    slow.set_network(:late_request(2s))
    slow.click(each("Finish batch 1", "Put back batch 1"))
    team.run_again(1)
    wait(5s)
    expect is_told(slow, "this has changed since you saw it")
    batch = shown_batch(team.washer, 1)
    expect batch.wash == 2 and batch.progress is :washing(_)
  })
}

test "a Finish that's held down while the batch is run again doesn't end the new wash" {
  play(() => {
    (team, (will, _)) = (one_in_a_machine(), invited("will", :washer))
    tab = will.open_tab(each("/floor", "/batches/1"))
    hold_down(tab, "Finish batch 1")
    team.run_again(1)
    wait(2s)
    tab.pointer_up()
    expect shown_batch(will, 1).progress is :washing(_)
  })
}

test "a washer's new name doesn't stop a press on the wash that they started" {
  play(() => {
    (team, manager) = (washed_batch(), signed_in("manager"))
    team.start(2)
    (tab, wes) = (team.washer.open_tab("/floor"), id_of(manager, "wes"))
    _ = manager.send(renaming(wes, "wes", "Wesley"))
    wait(3s)
    expect tab.has_text(css(".lane-washing"), "Started by Wesley")
    tab.set_network(:late_request(1s))
    tab.click(each("Finish batch 2", "Put back batch 2"))
    _ = manager.send(renaming(wes, "Wesley", "Les"))
    wait(5s)
    expect shown_batch(manager, 2).progress is not :washing(_)
  })
}

// ## A late answer to "Run again"

test "of two washers who are asked together, the second to confirm is refused and told" {
  play(() => {
    limit = each(5, 2)
    (team, (will, _)) = (one_in_a_machine(wash_limit: limit), invited("will", :washer))
    screen = each("/floor", "/batches/1")
    (first, second) = (team.washer.open_tab(screen), will.open_tab(screen))
    first.click("Run again batch 1")
    second.click("Run again batch 1")
    first.click("Run it again")
    wait(each(0s, 20m))
    second.click("Run it again")
    expect is_told(
      second,
      if limit == 5 {
        "that wash is no longer under way. Batch 1 is now on wash 2."
      } else {
        "Batch 1 is already on wash 2, and its fabric can't bear another."
      },
    )

    // Nor does insisting add a wash.
    wait(5s)
    second.click("Run it again")
    expect shown_batch(will, 1).wash == 2
  })
}

type Meanwhile = finished | put_back | closed

test "a washer is told if the batch has left the lane while they were being asked" {
  play(() => {
    team = one_in_a_machine()
    tab = signed_in("manager").open_tab(each("/floor", "/batches/1"))
    tab.click("Run again batch 1")
    meanwhile = each(Meanwhile.all)
    match meanwhile {
      :finished => team.finish(1)
      :put_back => team.put_back(1)
      :closed => team.close(101, true)
    }

    wait(5s)
    tab.click("Run it again")
    expect is_told(tab, match meanwhile {
      :finished => "wes has already finished washing batch 1."
      :put_back => "Batch 1 is still waiting to be washed."
      :closed => "Order 101 has been closed."
    })

    expect shown_batch(team.washer, 1).wash == 1
  })
}

// ## One Finish or Put back is enough

test "a washer's first press finishes a wash that someone else started while they watched" {
  play(() => {
    team = roomy_and_harbor()
    tab = signed_in("manager").open_tab(each("/floor", "/batches/7"))
    team.recount(7, 40, 41)
    wait(3s)
    team.start(7)
    wait(3s)
    tab.click("Finish batch 7")
    expect shown_batch(team.washer, 7).progress is :washed(_)
  })
}

test "Finish and Put back work the first time, after someone else's put back and start" {
  play(() => {
    (team, (will, _)) = (one_in_a_machine(), invited("will", :washer))
    (screen, is_hidden) = each(("/batches/1", false), ("/floor", true))
    tab = will.open_tab(screen)
    if is_hidden { tab.hide() }
    team.put_back(1)
    wait(1m)
    team.start(1)
    wait(40m)
    if is_hidden { tab.show() }
    wait(10s)
    if each(true, false) {
      tab.click("Finish batch 1")
      expect shown_batch(will, 1).progress is :washed(_)
    } else {
      tab.click("Put back batch 1")
      expect shown_batch(will, 1).progress is :waiting(_)
    }

    expect warnings(tab).is_empty()
  })
}

test "Finish stays one press, for whoever ran it again and for someone who watched" {
  play(() => {
    team = one_in_a_machine()
    screen = each("/floor", "/batches/1")
    tabs = [team.washer.open_tab(screen), signed_in("manager").open_tab(screen)]
    tabs[0].click("Run again batch 1")
    tabs[0].click("Run it again")
    wait(3s)
    tabs[each(0, 1)].click("Finish batch 1")
    batch = shown_batch(team.washer, 1)
    expect batch.wash == 2 and batch.progress is :washed(_)
  })
}

// ## Close

fn is_closed(team: Crew) -> Bool { whole_order(team.planner, 101).summary.is_closed }

test "an order isn't closed from a screen that's out of date" {
  play(() => {
    team = crew_with(order_for("Harbor", 90, 100))
    closing = team.closing(101, true)
    if each(true, false) {
      team.wash_and_divide(1, 60, 0, 0)
    } else {
      team.close(101, true)
      team.close(101, false)
    }

    expect team.planner.send(closing) fails e and e.code == "changed_elsewhere"
  })
}

test "Close works the first time, unless the order has changed since the planner was asked" {
  play(() => {
    team = one_in_a_machine()
    tab = team.planner.open_tab("/orders/101")
    team.finish(1)
    team.inspector.send(dividing(1, 90, 7, 3))
    wait(40m)
    tab.click("Close")
    question = "90 pairs passed, of 180 required. Nobody will be able to work on the unfinished 107"
    expect tab.has_text(css("dialog"), question)
    if each(false, true) {
      team.wash_and_divide(2, 95, 4, 1)
      wait(each(0s, 5s, 40m))
      tab.click("Close the order")
      expect not is_closed(team)
        and tab.has_text(css("[role=alert]"), "has changed since you saw it")
      tab.click("Close")
      expect tab.has_text(css("dialog"), "185 pairs passed")
    }

    tab.click("Close the order")
    expect is_closed(team) and warnings(tab).is_empty()
  })
}

// ## Whatever happened meanwhile

type Deed = start_or_put_back | run_again | recount | close_and_reopen

// A hidden tab gets all that it missed at once, when it's shown again.
data Event { deed: Deed, is_hidden: Bool }
type Events = List<Event> where it.size <= 4

fn do_to_batch_1(team: Crew, deed: Deed) {
  batch = shown_batch(team.washer, 1)
  is_waiting = batch.progress is :waiting(_)
  match deed {
    :start_or_put_back if is_waiting => team.start(1)
    :start_or_put_back => team.put_back(1)
    :run_again if is_waiting => team.run_again_and_put_back(1)
    :run_again => team.run_again(1)
    :recount if is_waiting and batch.wash == 1 => team.recount(1, batch.pairs, batch.pairs + 1)
    :recount => {}
    :close_and_reopen => for closes in [true, false] { team.close(101, closes) }
  }
}

// This leaves the tab up to date, and still for a second.
fn watch(tab: BrowserTab, team: Crew, events: [Event]) {
  for event in events {
    if event.is_hidden { tab.hide() } else { tab.show() }
    do_to_batch_1(team, event.deed)
    wait(1s)
  }

  tab.show()
  wait(1200ms)
}

test "Start, Put back and Finish work the first time, on the wash that's shown" (
  is_on_floor: Bool,
  events: Events,
  is_finishing: Bool,
) {
  set_time_limit(2m)
  play(() => {
    (team, (will, _)) = (one_in_a_machine(wash_limit: 20), invited("will", :washer))
    tab = will.open_tab(if is_on_floor { "/floor" } else { "/batches/1" })
    watch(tab, team, events)
    before = shown_batch(will, 1)
    if before.progress is :waiting(_) {
      tab.click("Start batch 1")
      expect shown_batch(will, 1).progress is :washing(_)
    } else if is_finishing {
      tab.click("Finish batch 1")
      expect shown_batch(will, 1).progress is :washed(_)
    } else {
      tab.click("Put back batch 1")
      expect shown_batch(will, 1).progress is :waiting(_)
    }

    expect shown_batch(will, 1).wash == before.wash and warnings(tab).is_empty()
  })
}

test "Close goes by the order that the planner was asked about, and Reopen by the one shown" (
  earlier: Events,
  while_asked: Events,
  is_reopening: Bool,
) {
  set_time_limit(2m)
  play(() => {
    team = one_in_a_machine(wash_limit: 20)
    tab = team.planner.open_tab("/orders/101")
    if is_reopening {
      team.close(101, true)
      wait(1s)
      team.close(101, false)
    }

    watch(tab, team, earlier)
    if is_reopening {
      team.close(101, true)
      wait(1200ms)
      tab.click("Reopen")
      expect not is_closed(team) and warnings(tab).is_empty()
    }

    asked = whole_order(team.planner, 101).summary
    tab.click("Close")
    watch(tab, team, while_asked)
    is_as_asked = whole_order(team.planner, 101).summary == asked
    if tab.is_visible("Close the order") {
      tab.click("Close the order")
      expect is_closed(team) == is_as_asked and warnings(tab).is_empty() == is_as_asked
    } else {
      // The question goes with its button, once the screen shows that someone else closed the
      // order.
      expect while_asked.any(event => event.deed == :close_and_reopen) and not is_closed(team)
      expect is_told(tab, "This page changed before you could answer")
    }
  })
}
