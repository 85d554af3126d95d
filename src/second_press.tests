// A second press, which lands on whichever button the first has brought under the finger.
import test_tabs { BrowserTab, css }
import server/scenarios { wait }
import ./floor
import ./laundry { Crew, one_in_a_machine, seen_wash, shown_batch }
import ./main { play }
import ./people { invited }

with scenarios, test_tabs

const why = "Nothing was saved by that press, since this screen had only just changed."

fn says_why(tab: BrowserTab) -> Bool { tab.has_text(css("body"), why) }

fn both_waiting() -> Crew {
  team = one_in_a_machine()
  team.washer.send(Server.floor.put_back(seen_wash(team.washer, 1)))
  team
}

fn both_in_machines() -> Crew {
  team = one_in_a_machine()
  team.washer.send(Server.floor.start_wash(2))
  team
}

fn stages(team: Crew) -> List<Text> {
  [1, 2].map(number => match shown_batch(team.washer, number).progress {
    :waiting(_) => "waiting"
    :washing(_) => "washing"
    else => "washed"
  })
}

type Pointer = mouse | finger

// Presses a button near its lower edge, and then the same spot again, whatever is there by then.
fn press_twice(tab: BrowserTab, button: Str, apart: Duration, pointer: Pointer) {
  (box, page) = (tab.bounding_box(button), tab.bounding_box(css("body")))
  (x, y) = (box.x + box.width / 2.0 - page.x, box.y + box.height - 2.0 - page.y)
  for gap in [apart, 0s] {
    match pointer {
      :mouse => {
        tab.point_at(css("body"), x, y)
        tab.pointer_down()
        tab.pointer_up()
      }
      :finger => {
        tab.finger_down(css("body"), x, y)
        tab.finger_up()
      }
    }

    wait(gap)
  }
}

test "pressing Finish twice finishes one batch and says why, and a later press finishes the next" {
  play(() => {
    team = both_in_machines()
    tab = team.washer.open_tab("/floor")
    wait(2s)
    (delay, apart) = each((1500ms, 1600ms), (0s, 600ms))
    if delay > 0s { tab.set_network(:late_request(delay)) }
    press_twice(tab, "Finish batch 1", apart, each(Pointer.all))
    expect stages(team) == ["washed", "washing"] and says_why(tab)

    wait(2s)
    expect stages(team) == ["washed", "washing"] and says_why(tab)
    tab.click("Finish batch 2")
    expect stages(team) == ["washed", "washed"] and not says_why(tab)
  })
}

test "another washer's screen isn't held up" {
  play(() => {
    (team, (will, _)) = (both_in_machines(), invited("will", :washer))
    (first, second) = (team.washer.open_tab("/floor"), will.open_tab("/batches/2"))
    wait(2s)
    first.click("Finish batch 1")
    wait(500ms)
    second.click("Finish batch 2")
    expect stages(team) == ["washed", "washed"]
  })
}

test "pressing Start or Put back twice on the floor moves one batch" {
  play(() => {
    is_starting = each(true, false)
    team = if is_starting { both_waiting() } else { both_in_machines() }
    tab = team.washer.open_tab("/floor")
    wait(2s)
    button = if is_starting { "Start batch 1" } else { "Put back batch 1" }
    press_twice(tab, button, 600ms, each(Pointer.all))
    expect stages(team) == if is_starting { ["washing", "waiting"] } else { ["waiting", "washing"] }
    expect says_why(tab)
  })
}

test "pressing Start twice on a batch's screen doesn't finish it" {
  play(() => {
    team = both_waiting()
    tab = team.washer.open_tab("/batches/1")
    tab.resize(each(390, 820, 1280), 800)
    wait(2s)
    press_twice(tab, "Start batch 1", 600ms, each(Pointer.all))
    expect stages(team) == ["washing", "waiting"]
  })
}
