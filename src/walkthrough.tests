// README.md's example, press by press.
import test_tabs { BrowserTab, css, open_tab }
import server/scenarios { wait }
import ./account { sign_in_by_form }
import ./main { play }
import ./support/screens { legend }

with scenarios, test_tabs

fn wash_and_inspect(tab: BrowserTab, batch: Int, boxes: [(Str, Str)]) {
  tab.click("Floor")
  for button in ["Start", "Finish"] {
    wait(1s)  // The floor takes neither for a second after its last change.
    tab.click("{button} batch {batch}")
  }

  tab.click("Inspect batch {batch}")
  for (box, count) in boxes { tab.type(box, count) }
  tab.click("Divide the batch")
}

// What the board says of the order, and then its passed, unfinished and spoiled pairs.
fn look_at_board(tab: BrowserTab) -> List<Text> {
  tab.click("Board")
  tab.texts(css(".margin, .order .badge")) + legend(tab)[..3]
}

test "a manager takes an order from entry to filled" {
  play(() => {
    tab = open_tab("/")
    sign_in_by_form(tab, "manager", "a-password")
    tab.click("New order")
    tab.type("Customer", "Harbor")
    tab.type("Style and finish", "Slim stonewash")
    tab.type("Pairs required", "180")
    tab.type("Washes it can bear", "5")
    tab.type("Pairs received", "200")
    tab.type("Pairs to a batch", "100")
    tab.click("Enter the order")
    expect tab.is_visible("Order 101") and tab.texts(css(".tile b")) == ["Batch 1", "Batch 2"]
    expect look_at_board(tab)
      == ["20 more can be lost", "On track", "0 passed", "200 unfinished", "0 spoiled"]

    wash_and_inspect(tab, 1, [("Spoiled", "8"), ("Wash again", "12"), ("Passed", "80")])
    expect tab.is_visible("What was sent back is now batch 3.")
    expect look_at_board(tab)
      == ["12 more can be lost", "On track", "80 passed", "112 unfinished", "8 spoiled"]

    wash_and_inspect(tab, 2, [("Spoiled", "3"), ("Passed", "97")])
    expect look_at_board(tab)
      == ["9 more can be lost", "On track", "177 passed", "12 unfinished", "11 spoiled"]

    wash_and_inspect(tab, 3, [("Spoiled", "2"), ("Passed", "10")])
    expect tab.is_visible("Wash 2 of 5")
    expect look_at_board(tab)
      == ["7 extra passed", "Filled", "187 passed", "0 unfinished", "13 spoiled"]
  })
}
