// On a screen that's up to date, one press is enough, whatever other people did while it was open.
import test_tabs { BrowserTab, css }
import server/scenarios { wait }
import ./main { play }
import ./people { invited }
import ./support/crew { Crew, dividing, shown_batch, whole_order }
import ./support/laundries { one_in_a_machine }
import ./support/screens { is_told, warnings }

with scenarios, test_tabs

test "Finish and Put back work the first time, after someone else's put back and start" {
  play(() => {
    (team, (will, _)) = (one_in_a_machine(), invited("will", :washer))
    (screen, is_hidden) = each(("/batches/1", false), ("/floor", true))
    tab = will.open_tab(screen)
    if is_hidden { tab.hide() }
    team.put_back(1)
    wait(1m)
    team.start(1)
    wait(40m)
    if is_hidden { tab.show() }
    wait(10s)
    if each(true, false) {
      tab.click("Finish batch 1")
      expect shown_batch(will, 1).progress is :washed(_)
    } else {
      tab.click("Put back batch 1")
      expect shown_batch(will, 1).progress is :waiting(_)
    }

    expect warnings(tab).is_empty()
  })
}

fn is_closed(team: Crew) -> Bool { whole_order(team.planner, 101).summary.is_closed }

test "Close works the first time, unless the order has changed since the planner was asked" {
  play(() => {
    team = one_in_a_machine()
    tab = team.planner.open_tab("/orders/101")
    team.finish(1)
    team.inspector.send(dividing(1, 90, 7, 3))
    wait(40m)
    tab.click("Close")
    question = "90 pairs passed, of 180 required. Nobody will be able to work on the unfinished 107"
    expect tab.has_text(css("dialog"), question)
    if each(false, true) {
      team.wash_and_divide(2, 95, 4, 1)
      wait(each(0s, 5s, 40m))
      tab.click("Close the order")
      expect not is_closed(team)
        and tab.has_text(css("[role=alert]"), "has changed since you saw it")
      tab.click("Close")
      expect tab.has_text(css("dialog"), "185 pairs passed")
    }

    tab.click("Close the order")
    expect is_closed(team) and warnings(tab).is_empty()
  })
}

// ## Whatever happened meanwhile

type Deed = start_or_put_back | run_again | recount | close_and_reopen

// A hidden tab gets all that it missed at once, when it's shown again.
data Event { deed: Deed, is_hidden: Bool }
type Events = List<Event> where it.size <= 4

fn do_to_batch_1(team: Crew, deed: Deed) {
  batch = shown_batch(team.washer, 1)
  is_waiting = batch.progress is :waiting(_)
  match deed {
    :start_or_put_back if is_waiting => team.start(1)
    :start_or_put_back => team.put_back(1)
    :run_again if is_waiting => team.run_again_and_put_back(1)
    :run_again => team.run_again(1)
    :recount if is_waiting and batch.wash == 1 => team.recount(1, batch.pairs, batch.pairs + 1)
    :recount => {}
    :close_and_reopen => for closes in [true, false] { team.close(101, closes) }
  }
}

// This leaves the tab up to date, and still for a second.
fn watch(tab: BrowserTab, team: Crew, events: [Event]) {
  for event in events {
    if event.is_hidden { tab.hide() } else { tab.show() }
    do_to_batch_1(team, event.deed)
    wait(1s)
  }

  tab.show()
  wait(1200ms)
}

test "Start, Put back and Finish work the first time, on the wash that's shown" (
  is_on_floor: Bool,
  events: Events,
  is_finishing: Bool,
) {
  set_time_limit(2m)
  play(() => {
    (team, (will, _)) = (one_in_a_machine(wash_limit: 20), invited("will", :washer))
    tab = will.open_tab(if is_on_floor { "/floor" } else { "/batches/1" })
    watch(tab, team, events)
    before = shown_batch(will, 1)
    if before.progress is :waiting(_) {
      tab.click("Start batch 1")
      expect shown_batch(will, 1).progress is :washing(_)
    } else if is_finishing {
      tab.click("Finish batch 1")
      expect shown_batch(will, 1).progress is :washed(_)
    } else {
      tab.click("Put back batch 1")
      expect shown_batch(will, 1).progress is :waiting(_)
    }

    expect shown_batch(will, 1).wash == before.wash and warnings(tab).is_empty()
  })
}

test "Close goes by the order that the planner was asked about, and Reopen by the one shown" (
  earlier: Events,
  while_asked: Events,
  is_reopening: Bool,
) {
  set_time_limit(2m)
  play(() => {
    team = one_in_a_machine(wash_limit: 20)
    tab = team.planner.open_tab("/orders/101")
    if is_reopening {
      team.close(101, true)
      wait(1s)
      team.close(101, false)
    }

    watch(tab, team, earlier)
    if is_reopening {
      team.close(101, true)
      wait(1200ms)
      tab.click("Reopen")
      expect not is_closed(team) and warnings(tab).is_empty()
    }

    asked = whole_order(team.planner, 101).summary
    tab.click("Close")
    watch(tab, team, while_asked)
    is_as_asked = whole_order(team.planner, 101).summary == asked
    if tab.is_visible("Close the order") {
      tab.click("Close the order")
      expect is_closed(team) == is_as_asked and warnings(tab).is_empty() == is_as_asked
    } else {
      // The question goes with its button, once the screen shows that someone else closed the
      // order.
      expect while_asked.any(event => event.deed == :close_and_reopen) and not is_closed(team)
      expect is_told(tab, "This page changed before you could answer")
    }
  })
}
