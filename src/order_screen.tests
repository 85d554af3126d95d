import test_tabs { BrowserTab, css }
import server/scenarios { becomes_true }
import ./account { signed_in }
import ./main { play }
import ./support/crew { Crew, crew_with, order_for }
import ./support/screens { history, legend, margins }

with scenarios, test_tabs

// Order 101 has batches 1 to 4, and order 102 has batch 5. Batch 2 goes on as 6 and then 8, and
// batch 1 as 7.
fn order_under_way() -> Crew {
  team = crew_with(order_for("Harbor", 190, 200, batch_size: 50, wash_limit: 3))
  team.enter(order_for("Other", 10, 20))
  team.wash_and_divide(2, 32, 16, 2)
  team.wash_and_divide(1, 42, 4, 4)
  team.wash_and_divide(6, 10, 5, 1)
  team.wash(3)
  team
}

fn bar_styles(tab: BrowserTab, bar: Str) -> List<Text> {
  List.filled_by(4, i => tab.attribute(css("{bar} > :nth-child({i + 1})"), "style") else "")
}

test "an order's screen follows its pairs through each wash" {
  play(() => {
    tab = order_under_way().washer.open_tab("/")
    tab.click("Harbor")
    expect margins(tab) == ["3"]
    expect legend(tab)
      == ["84 passed", "109 unfinished", "7 spoiled", "190 required of 200 received"]
    expect bar_styles(tab, ".tally .bar")
      == ["width: 42%;", "width: 54.5%;", "width: 3.5%;", "inset-inline-start: 95%;"]

    expect tab.texts(css(".round-name"))
      == ["Wash 1 200 pairs", "Wash 2 20 pairs", "Wash 3 (last) 5 pairs"]
    expect tab.texts(css(".round .key")) == [
      "74 passed", "6 spoiled", "100 unfinished", "20 sent back",
      "10 passed", "1 spoiled", "4 unfinished", "5 sent back",
      "0 passed", "0 spoiled", "5 unfinished",
    ]
    expect bar_styles(tab, ".round:nth-child(2) .bar")
      == ["width: 50%;", "width: 5%;", "width: 20%;", "width: 25%;"]
    expect tab.attribute(css(".round:nth-child(2) path"), "d") is some(path)
      and path.starts_with("M 75 0")
  })
}

test "each batch is followed by those that its pairs went on in" {
  play(() => {
    tab = order_under_way().washer.open_tab("/orders/101")
    expect tab.count(css(".line")) == 4
    expect tab.texts(css(".line:nth-child(1) b")) == ["Batch 1", "Batch 7"]
    expect tab.texts(css(".line:nth-child(2) b")) == ["Batch 2", "Batch 6", "Batch 8"]
    expect tab.texts(css(".line:nth-child(2) .key")) == [
      "32 passed", "2 spoiled", "16 sent back", "10 passed", "1 spoiled", "5 sent back", "To wash",
    ]
    expect tab.texts(css(".line:nth-child(3) .key")) == ["To inspect"]
  })
}

test "an order warns of pairs on their last wash, and then that it's short" {
  play(() => {
    team = order_under_way()
    tab = team.planner.open_tab("/orders/101")
    expect tab.texts(css(".alert"))
      == ["5 pairs are on the last wash. At least 2 must pass, or the order will be short."]
    team.wash_and_divide(8, 2, 0, 3)
    expect becomes_true(2s, () => tab.count(css(".alert")) == 0)
    team.wash_and_divide(7, 2, 0, 2)
    expect becomes_true(
      2s,
      () => tab.texts(css(".alert")) == [
        "This order can no longer be filled. It needs another 2 pairs, or the customer has to accept fewer.",
      ],
    )
    tab.visit("/orders/7")
    expect tab.is_visible("There's no order 7.")
  })
}

test "a planner rescues a short order with more pairs, and a lower number required" {
  play(() => {
    team = order_under_way()
    team.wash_and_divide(4, 40, 0, 10)
    tab = team.planner.open_tab("/orders/101")
    expect margins(tab) == ["7"] and tab.is_visible("Can't be filled")
    tab.click("Receive more")
    tab.type("Pairs received", "5")
    tab.type("Pairs to a batch", "50")
    tab.click("Add to the order")
    expect margins(tab) == ["2"] and tab.is_visible("Can't be filled")

    tab.click("Edit")
    tab.type("Pairs required", "120")
    tab.type("Washes it can bear", "2")
    tab.click("Save")
    expect tab.is_visible(
      "Some pairs have already been sent to wash 3, so the limit can't be lower."
    )
    tab.type("Washes it can bear", "4")
    tab.click("Save")
    expect tab.is_visible("Filled") and margins(tab) == ["4"]
    expect history(tab) == [
      "Changed the number required from 190 to 120 and the wash limit from 3 to 4",
      "Received another 5 pairs",
      "Entered with 200 pairs",
    ]
    expect tab.texts(css(".history small"))[0] == "pia, Mar 1, 2027, 9:00 AM"
  })
}

test "two planners' edits don't overwrite each other" {
  play(() => {
    first = order_under_way().planner.open_tab("/orders/101")
    second = signed_in("manager").open_tab("/orders/101")
    for (tab, required) in [(first, "180"), (second, "185")] {
      tab.click("Edit")
      tab.type("Pairs required", required)
    }

    first.click("Save")
    second.click("Save")
    expect second.has_text(css("dialog"), "while you were editing")
    expect history(first)[0] == "Changed the number required from 190 to 180"
  })
}

test "a planner recounts a dry batch or removes it, and can't recount a rewash" {
  play(() => {
    tab = order_under_way().planner.open_tab("/batches/4")
    tab.type("Pairs in this batch", "48")
    tab.click("Save the count")
    expect tab.address() == "/orders/101" and tab.is_visible("190 required of 198 received")
    tab.visit("/batches/4")
    tab.type("Pairs in this batch", "0")
    tab.click("Save the count")
    expect tab.address() == "/orders/101" and tab.is_visible("190 required of 150 received")
    expect history(tab)[..2] == ["Removed batch 4, of 48 pairs", "Recounted batch 4 from 50 to 48"]
    tab.visit("/batches/7")
    expect not tab.is_visible("Save the count")
  })
}

test "closing an order takes it from an inspector, until it's reopened" {
  play(() => {
    team = order_under_way()
    (tab, bench) = (team.planner.open_tab("/orders/101"), team.inspector.open_tab("/batches/3"))
    tab.click("Close")
    expect tab.is_visible(
      "84 pairs passed, of 190 required. Nobody will be able to work on the unfinished 109 pairs. You can reopen it."
    )
    tab.click("Close the order")
    expect not tab.is_visible("Edit")
    expect becomes_true(
      2s,
      () => bench.is_visible("Order 101 is closed, so nobody can work on this batch."),
    )
    tab.click("Reopen")
    expect history(tab)[..2] == ["Reopened", "Closed"]
    expect becomes_true(2s, () => bench.is_visible("Divide the batch"))

    bench.visit("/orders/101")
    expect bench.count(css("main button")) == 0
  })
}
