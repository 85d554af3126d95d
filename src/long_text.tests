// What people have to read stays whole, however long it is and however wide the window.
import test_tabs { BrowserTab, css }
import server/scenarios
import ./account { join_from, signed_in }
import ./main { play }
import ./people

with scenarios, test_tabs

// Whether the text is there, and nothing around it is cut off, spills out or scrolls sideways.
fn is_readable(tab: BrowserTab, text: Str) -> Bool {
  // A data table reaches into the margin on purpose, so the boxes that only hold it are left out.
  around = css(":not(div:has(div > table))", showing: text)
  tab.has_text(css("main"), text) and not tab.overflows_horizontally(around)
}

// From 360 to 1,920, with both sides of each width at which the layout changes.
const widths = [
  360, 390, 430, 479, 480, 560, 639, 640, 700, 767, 768, 820, 900, 959, 960, 991, 992, 1024, 1150,
  1280, 1440, 1920,
]

// ## Addresses on People

// An address of wide letters, with no place where a line would break by itself. It has 254
// characters if `run` is 62.
fn address_of(run: Int) -> Text {
  part = "w".repeat(run)
  "{part}@{part}.{part}.{part}.us"
}

test "a manager can tell apart two newcomers with one name, and read the longest address" {
  play(() => {
    addresses: List<Text> = [
      "night.shift.room@harbordenim.example.com",
      "night.shift.room@harbordenim.example.net",
      address_of(62),
    ]
    expect addresses[2].size == 254
    for address in addresses { join_from(address, "Night Shift") }
    tab = signed_in("manager").open_tab("/people")
    for width in [360, 820, 1280, 1920] {
      tab.resize(width, 900)
      for address in addresses { expect is_readable(tab, address) }
    }
  })
}

test "no address of any length is cut off at any width, whatever the name beside it" {
  set_time_limit(2m)
  play(() => {
    manager = signed_in("manager")
    (name, addresses) = (each(Text("Al"), "W".repeat(100)), [1, 4, 9, 25, 62].map(address_of))
    for address in addresses {
      manager.send(Server.people.invite(name, address, :inspector))
    }

    tab = manager.open_tab("/people")
    for width in widths {
      tab.resize(width, 3000)
      for address in addresses { expect is_readable(tab, address) }
    }
  })
}
