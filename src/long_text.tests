// What people have to read stays whole, however long it is and however wide the window.
import test_tabs { BrowserTab, css, open_blank_tab, role }
import server/scenarios { wait }
import ./account { join_from, sign_in_by_form, signed_in }
import ./main { play }
import ./orders
import ./people { id_of, listed, renaming }
import ./support/crew { Crew, crew_with, order_for, starting, whole_order }
import ./support/laundries { one_in_a_machine }

with scenarios, test_tabs

// Whether the text is there, and nothing around it is cut off, spills out or scrolls sideways.
fn is_readable(tab: BrowserTab, text: Str) -> Bool {
  // A data table reaches into the margin on purpose, so the boxes that only hold it are left out.
  around = css("html, main, main :not(div:has(div > table))", showing: text)
  tab.has_text(css("main"), text) and not tab.overflows_horizontally(around)
}

// From 360 to 1,920, with both sides of each width at which the layout changes.
const widths = [
  360, 390, 430, 479, 480, 560, 639, 640, 700, 767, 768, 820, 900, 959, 960, 991, 992, 1024, 1150,
  1280, 1440, 1920,
]

// ## Addresses on People

// An address of wide letters, with no place where a line would break by itself. It has 254
// characters if `run` is 62.
fn address_of(run: Int) -> Text {
  part = "w".repeat(run)
  "{part}@{part}.{part}.{part}.us"
}

test "a manager can tell apart two newcomers with one name, and read the longest address" {
  play(() => {
    addresses: List<Text> = [
      "night.shift.room@harbordenim.example.com",
      "night.shift.room@harbordenim.example.net",
      address_of(62),
    ]
    expect addresses[2].size == 254
    for address in addresses { join_from(address, "Night Shift") }
    tab = signed_in("manager").open_tab("/people")
    for width in [360, 820, 1280, 1920] {
      tab.resize(width, 900)
      for address in addresses { expect is_readable(tab, address) }
    }
  })
}

test "no address of any length is cut off at any width, whatever the name beside it" {
  set_time_limit(2m)
  play(() => {
    manager = signed_in("manager")
    (name, addresses) = (each(Text("Al"), "W".repeat(100)), [1, 4, 9, 25, 62].map(address_of))
    for address in addresses {
      manager.send(Server.people.invite(name, address, :inspector))
    }

    tab = manager.open_tab("/people")
    for width in widths {
      tab.resize(width, 3000)
      for address in addresses { expect is_readable(tab, address) }
    }
  })
}

// ## The time beside a name

fn rename(account: Str, name: Str) {
  manager = signed_in("manager")
  id = id_of(manager, account)
  _ = manager.send(renaming(id, listed(manager, id).name, name))
}

test "on a phone, a long name doesn't hide when a batch was run again" {
  play(() => {
    team = one_in_a_machine()
    rename("wes", each(Text("Night Shift Wash Room Two"), "Night Shift ".repeat(8) + "Room"))
    for _ in 0..2 {
      wait(40m)
      team.run_again(1)
    }

    tab = team.washer.open_tab("/batches/1")
    for width in [390, 360] {
      tab.resize(width, 664)
      for time in ["Mar 1, 2027, 9:40 AM", "Mar 1, 2027, 10:20 AM"] {
        expect is_readable(tab, time)
      }
    }
  })
}

// Each screen that signs something with a name and a time, in each of its forms.
const signed_screens = [
  "/batches/1", "/batches/2", "/batches/3", "/batches/4", "/floor?lane=washing",
  "/floor?lane=washed", "/orders/101",
]

test "no name is cut off or pushes its time out of sight, on any screen at any width" {
  set_time_limit(3m)
  play(() => {
    // Batch 1 is run again and divided, 2 is washed, 3 is in a machine and 4 is split.
    manager = signed_in("manager")
    team = Crew { planner: copy manager, washer: copy manager, inspector: copy manager }
    _ = manager.send(Server.orders.enter(order_for("Harbor", 180, 240, wash_limit: 5)))
    team.run_again_and_put_back(1)
    team.wash_and_divide(1, 50, 7, 3)
    team.wash(2)
    manager.send(starting(3))
    team.split(4, 30)

    name = each("Night Shift ".repeat(8) + "Room", "W".repeat(100))
    rename("manager", name)
    tab = manager.open_tab(each(signed_screens))
    for width in widths {
      tab.resize(width, 900)
      expect is_readable(tab, name)
    }
  })
}

// ## The inspector's boxes

fn a_million_washed() -> Crew {
  team = crew_with(order_for("Harbor", 900_000, 1_000_000, batch_size: 1_000_000))
  team.wash(1)
  team
}

// Whether the box shows all that's in it, and its buttons are within the window's width.
fn shows_whole(tab: BrowserTab, box: Str, width: Int) -> Bool {
  buttons = ["one fewer", "one more", "the rest"].map(name => tab.bounding_box("{box}: {name}"))
  not tab.overflows_horizontally(role(:field, box))
    and buttons.all(it => 0.0 <= it.x and it.x + it.width <= F64(width))
    and not buttons.any(it => it.overlaps(tab.bounding_box(role(:field, box))))
}

test "on a phone, an inspector's box shows all of 1,000,000" {
  play(() => {
    team = a_million_washed()
    tab = team.inspector.open_tab("/batches/1")
    tab.resize(390, 664)
    tab.type("Passed", "1,000,000")
    expect shows_whole(tab, "Passed", 390)
    tab.click("Divide the batch")
    expect whole_order(team.planner, 101).summary.tally.passed == 1_000_000
  })
}

test "each box shows the largest count whole at any width, for a mouse or a finger" {
  set_time_limit(2m)
  play(() => {
    _ = a_million_washed()
    tab = open_blank_tab()
    if each(false, true) { tab.add_touch_screen() }
    tab.visit("/batches/1")
    sign_in_by_form(tab, "ida", "a-password")
    boxes = ["Spoiled", "Wash again", "Passed"]
    for box in boxes { tab.type(box, "1,000,000") }
    for width in widths {
      tab.resize(width, 900)
      for box in boxes { expect shows_whole(tab, box, width) }
      expect not tab.overflows_horizontally(css("html"))
    }
  })
}
