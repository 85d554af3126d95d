// Whatever an order is called, it and each of its batches are found as the screens name them.
import test_tabs { BrowserTab, css }
import server/scenarios { becomes_true }
import ./main { play }
import ./support/crew { Crew, crew, crew_with, order_for }
import ./support/laundries { roomy_and_harbor, three_rewashes }
import ./support/screens { batches_in }

with scenarios, test_tabs

test "a search finds a batch by its number, its order or its customer" {
  play(() => {
    tab = roomy_and_harbor().washer.open_tab("/floor")
    tab.type("Search", "5")
    expect batches_in(tab, "waiting") == ["Batch 5 50 pairs"]
    tab.type("Search", each("102", " harb"))
    expect batches_in(tab, "waiting") == ["Batch 8 12 pairs", "Batch 7 40 pairs"]
    expect tab.count(css(".empty", text: "Nothing here matches.")) == 2
  })
}

test "a search shows a batch that has its order's number, or is asked for as it's labeled" {
  play(() => {
    team = crew_with(order_for("Harbor", 90, 1200, batch_size: 10))
    tab = team.washer.open_tab("/floor")
    tab.type("Search", each("101", "Batch 101"))
    expect batches_in(tab, "waiting").has("Batch 101 10 pairs")
  })
}

type BatchNumber = Int where 1 <= it <= 120

// Order 101 has batches 1 to 120, and a style that has `digits` in it. Order 102 is tighter.
fn many_batches(digits: Int) -> Crew {
  team = crew()
  var order = order_for("Harbor", 90, 1200, batch_size: 10)
  order.terms.style = "{digits}0 stonewash"
  team.enter(order)
  team.enter(order_for("Juno", 50, 50, batch_size: 10))
  team
}

test "any batch that's searched for is shown without another press" (batch: BatchNumber) {
  set_time_limit(2m)
  play(() => {
    tab = many_batches(batch).washer.open_tab("/floor")
    for label in ["", "Batch ", " batch "] {
      tab.type("Search", "{label}{batch}")
      shown = tab.texts(css(".batch-name a"))
      expect shown.has("Batch {batch}") and (label.is_empty() or shown.size == 1)
    }
  })
}

test "an order is found by its label, on the floor and among all the orders" {
  play(() => {
    tab = many_batches(102).washer.open_tab(each("/floor", "/orders"))
    tab.type("Search", each("Order 102", " order 102 "))
    expect becomes_true(2s, () => tab.texts(css(".group h3, .customer a")) == ["Juno"])
  })
}

fn found_by(tab: BrowserTab, search: Str) -> List<Text> {
  tab.type("Search", search)
  tab.texts(css(".batch-name a"))
}

test "an old number finds the batches that took its place, in any lane, but not past a division" {
  play(() => {
    team = three_rewashes()
    team.combine([4, 5])
    team.split(7, 15)
    team.combine([6, 9, 10])
    team.wash(11)
    tab = team.washer.open_tab("/floor")
    expect found_by(tab, "Batch 4") == ["Batch 8", "Batch 11"]
    expect found_by(tab, "Batch 6") == ["Batch 11"] and found_by(tab, "9") == ["Batch 11"]
    expect found_by(tab, "Batch 1").is_empty()
  })
}

test "an old number finds nothing once its pairs have been divided" {
  play(() => {
    team = three_rewashes()
    team.combine([4, 5, 6])
    team.wash_and_divide(7, 33, 5, 2)
    tab = team.washer.open_tab("/floor")
    expect found_by(tab, "Batch 4").is_empty() and found_by(tab, "Batch 8") == ["Batch 8"]
  })
}

test "none of the batches that an old number finds is folded away" {
  play(() => {
    team = three_rewashes()
    team.split(5, 4)
    tab = team.washer.open_tab("/floor")
    expect found_by(tab, "Batch 5") == ["Batch 7", "Batch 8", "Batch 9", "Batch 10", "Batch 11"]
  })
}
