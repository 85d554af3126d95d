// A second press lands on whichever button the first has brought under the finger. So a screen
// takes no Start, Put back or Finish for a second after a change of its own.
import test_tabs { BrowserTab, css }
import server/scenarios { becomes_true, wait }
import ./account { signed_in }
import ./floor
import ./main { play }
import ./people { invited }
import ./support/crew { Crew, crew_with, order_for, shown_batch }
import ./support/laundries { both_in_machines, both_waiting, washed_batch }
import ./support/screens { is_told, warnings }

with scenarios, test_tabs

const too_soon = "That press wasn't saved, since the screen had only just changed."

fn stages(team: Crew) -> List<Text> {
  [1, 2].map(number => match shown_batch(team.washer, number).progress {
    :waiting(_) => "waiting"
    :washing(_) => "washing"
    else => "washed"
  })
}

type Pointer = mouse | finger

// Presses a button near its lower edge, and then the same spot again, whatever is there by then.
fn press_twice(tab: BrowserTab, button: Str, apart: Duration, pointer: Pointer) {
  (box, page) = (tab.bounding_box(button), tab.bounding_box(css("body")))
  (x, y) = (box.x + box.width / 2.0 - page.x, box.y + box.height - 2.0 - page.y)
  for gap in [apart, 0s] {
    match pointer {
      :mouse => {
        tab.point_at(css("body"), x, y)
        tab.pointer_down()
        tab.pointer_up()
      }
      :finger => {
        tab.finger_down(css("body"), x, y)
        tab.finger_up()
      }
    }

    wait(gap)
  }
}

test "pressing Finish twice finishes one batch and says why, and a later press finishes the next" {
  play(() => {
    team = both_in_machines()
    tab = team.washer.open_tab("/floor")
    wait(2s)
    (delay, apart) = each((1500ms, 1600ms), (0s, 600ms), (0s, 200ms))
    if delay > 0s { tab.set_network(:late_request(delay)) }
    press_twice(tab, "Finish batch 1", apart, each(Pointer.all))
    expect stages(team) == ["washed", "washing"] and is_told(tab, too_soon)

    wait(2s)
    expect stages(team) == ["washed", "washing"] and is_told(tab, too_soon)
    tab.click("Finish batch 2")
    expect stages(team) == ["washed", "washed"] and not is_told(tab, too_soon)
  })
}

test "even the second tap of a double tap is told why" {
  play(() => {
    button = each("Start", "Put back", "Finish")
    team = if button == "Start" { both_waiting() } else { both_in_machines() }
    tab = team.washer.open_tab("/floor")
    expect not tab.overflows_horizontally(css("html"))  // This has it run in Chromium.
    tab.tap("{button} batch 1")
    wait(200ms)
    tab.tap("{button} batch 2")
    expect is_told(tab, too_soon)
  })
}

test "another washer's screen isn't held up" {
  play(() => {
    (team, (will, _)) = (both_in_machines(), invited("will", :washer))
    (first, second) = (team.washer.open_tab("/floor"), will.open_tab("/batches/2"))
    wait(2s)
    first.click("Finish batch 1")
    wait(500ms)
    second.click("Finish batch 2")
    expect stages(team) == ["washed", "washed"]
  })
}

test "the same washer's other tab isn't held up" {
  play(() => {
    team = both_in_machines()
    (first, second) = (team.washer.open_tab("/floor"), team.washer.open_tab("/floor"))
    wait(2s)
    first.click("Finish batch 1")
    wait(500ms)
    second.click("Finish batch 2")
    expect stages(team) == ["washed", "washed"]
    expect warnings(first).is_empty() and warnings(second).is_empty()
  })
}

test "pressing Start or Put back twice on the floor moves one batch" {
  play(() => {
    is_starting = each(true, false)
    team = if is_starting { both_waiting() } else { both_in_machines() }
    tab = team.washer.open_tab("/floor")
    wait(2s)
    button = if is_starting { "Start batch 1" } else { "Put back batch 1" }
    press_twice(tab, button, 600ms, each(Pointer.all))
    expect stages(team) == if is_starting { ["washing", "waiting"] } else { ["waiting", "washing"] }
    expect is_told(tab, too_soon)
  })
}

test "pressing Start twice on a batch's screen doesn't finish it" {
  play(() => {
    team = both_waiting()
    tab = team.washer.open_tab("/batches/1")
    tab.resize(each(390, 820, 1280), 800)
    wait(2s)
    press_twice(tab, "Start batch 1", 600ms, each(Pointer.all))
    expect stages(team) == ["washing", "waiting"]
  })
}

test "a double click on Start doesn't finish the wash too" {
  play(() => {
    team = washed_batch()
    tab = team.washer.open_tab("/batches/2")
    tab.double_click("Start batch 2")
    wait(2s)
    expect tab.is_visible("This batch is being washed.")
  })
}

test "the pause lasts through a search, and doesn't follow a link to another screen" {
  play(() => {
    team = both_in_machines()
    tab = team.washer.open_tab("/floor")
    tab.click("Finish batch 1")
    tab.type("Search", "2")
    tab.click("Finish batch 2")
    expect stages(team) == ["washed", "washing"] and is_told(tab, too_soon)

    tab.click("Batch 2")
    tab.click("Finish batch 2")
    expect stages(team) == ["washed", "washed"]
  })
}

test "a press on another batch while the first is still on its way is saved too" {
  play(() => {
    team = both_in_machines()
    tab = team.washer.open_tab("/floor")
    tab.set_network(:late_request(1500ms))
    for batch in [1, 2] { tab.click("Finish batch {batch}") }
    wait(3s)
    expect stages(team) == ["washed", "washed"] and not is_told(tab, too_soon)
  })
}

test "a change that's shown holds up the next press, even if no reply ever said that it was saved" {
  play(() => {
    team = both_in_machines()
    tab = team.washer.open_tab("/floor")
    tab.set_network(:lost_reply(1000))
    tab.click("Finish batch 1")
    expect becomes_true(1m, () => not tab.is_visible("Finish batch 1"))
    tab.click("Finish batch 2")
    expect stages(team) == ["washed", "washing"] and is_told(tab, too_soon)
  })
}

test "a recount holds up Start too, while the order's screen is on its way" {
  play(() => {
    team = both_waiting()
    tab = signed_in("manager").open_tab("/batches/1")
    tab.set_network(:late_request(1s), only: "orders/one")
    tab.type("Pairs in this batch", "98")
    tab.click("Save the count")
    wait(600ms)
    tab.click("Start batch 1")
    expect stages(team) == ["waiting", "waiting"] and is_told(tab, too_soon)
  })
}

// ## Any presses, at any pace

// All that a washer can save from the floor or a batch's screen.
table Press | label: Str        | is_held_up: Bool {
  start     | "Start batch"     | true
  put_back  | "Put back batch"  | true
  finish    | "Finish batch"    | true
  run_again | "Run again batch" | false
  split     | "Split batch"     | false
  combine   | "Combine batches" | false
}

type Network = fast | late_request | late_reply | lost_reply

// Each beat is 150ms.
type Beats = Int where 0 <= it <= 8

data Step { after: Beats, press: Press, network: Network }
type Steps = List<Step> where it.size <= 8

// The name of the first such button on the screen.
fn offered(tab: BrowserTab, press: Press) -> Text? {
  selector = "button[aria-label^='{press.label}']"
  first = css("{selector}:not(li:has({selector}) ~ li *)")
  if tab.count(first) == 0 { none } else { tab.name_of(first) }
}

fn answer_dialog(tab: BrowserTab, press: Press) {
  match press {
    :start | :put_back | :finish => {}
    :run_again => tab.click("Run it again")
    :split => {
      tab.type("Pairs per batch", "1")
      tab.click("Split the batch")
    }
    :combine => {
      tab.click(css("dialog [role=group]:not([role=group]:has(button) ~ *) button"))
      tab.click("Combine them")
    }
  }
}

// Every change shows in one of these.
fn summary(tab: BrowserTab) -> List<Text> {
  tab.texts(css(".lane > header small, .facts .wash-count, .whereabouts"))
}

// A step takes time, so a test only knows that a change was shown between two moments.
data Span { earliest: Moment, latest: Moment }

fn press_until_shown(tab: BrowserTab, button: Str, press: Press) -> Span {
  before = summary(tab)
  var earliest = Clock.now()
  tab.click(button)
  answer_dialog(tab, press)
  for _ in 0..100 {
    if summary(tab) != before { return Span { earliest, latest: Clock.now() } }
    earliest = Clock.now()
    wait(50ms)
  }

  panic("the press changed nothing")
}

fn press_in_turn(screen: Str, steps: [Step]) {
  team = crew_with(order_for("Harbor", 10, 16, batch_size: 2, wash_limit: 20))
  for batch in 1..=3 { team.start(batch) }
  tab = team.washer.open_tab(screen)
  var shown = Span { earliest: Clock.now(), latest: Clock.now() }
  wait(2s)
  for step in steps {
    wait(150ms * step.after)
    button = offered(tab, step.press) else continue
    if step.press.is_held_up {
      saved = team.washer.send(Server.floor.work())
      if Clock.now() < shown.earliest + 1s {
        tab.click(button)
        expect team.washer.send(Server.floor.work()) == saved and is_told(tab, too_soon)
        continue
      }

      wait(max(0s, shown.latest + 1s - Clock.now()))
    }

    tab.set_network(match step.network {
      :fast => :ok
      :late_request => :late_request(1500ms)
      :late_reply => :late_reply(1500ms)
      :lost_reply => :lost_reply(1)
    })

    shown = press_until_shown(tab, button, step.press)
    expect not is_told(tab, too_soon)
  }
}

test "a press is held up just when its screen showed a change of its own under a second ago" (
  is_on_floor: Bool,
  steps: Steps,
) {
  set_time_limit(2m)
  play(() => press_in_turn(if is_on_floor { "/floor" } else { "/batches/1" }, steps))
}

test "every kind of change holds up a press for the whole second, and no longer" {
  set_time_limit(2m)
  play(() => press_in_turn("/floor", [
    Step { after: 0, press: each(Press.all), network: each(Network.all) },
    Step { after: 0, press: :start, network: :fast },
    Step { after: 3, press: :put_back, network: :fast },
    Step { after: 3, press: :finish, network: :fast },
    Step { after: 1, press: :finish, network: :fast },
  ]))
}
