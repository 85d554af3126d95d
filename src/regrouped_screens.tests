// What the screens show once batches have been combined or split.
import test_tabs { BrowserTab, css }
import server/scenarios { kill, start }
import ./account { signed_in }
import ./main { play }
import ./support/crew { Crew, crew_with, order_for, shown_batch }
import ./support/laundries { three_rewashes }
import ./support/screens { history, margins, outcome }

with scenarios, test_tabs

const both_notes: List<Text> = ["Too dark (from batch 1)", "Streaks (from batch 2)"]

// Batches 4 and 5 went into 7, which was split into 8 to 10. Then 6, 9 and 10 went into 11.
fn thrice_regrouped() -> Crew {
  team = three_rewashes()
  team.combine([5, 4])
  team.split(7, 15)
  expect team.on_floor() == [(8, 15), (9, 15), (10, 2), (6, 8)]
  team.combine([6, 9, 10])
  team
}

test "a new batch keeps the earliest place, and shows each of the old ones' notes once" {
  play(() => {
    team = thrice_regrouped()
    for batch in [8, 11] {
      expect shown_batch(team.washer, 1).progress is :divided(first)
        and shown_batch(team.washer, batch).progress == :waiting(first.inspected.at)
    }

    tab = team.washer.open_tab("/floor")
    expect tab.texts(css(".batch-name")) == ["Batch 8 15 pairs", "Batch 11 25 pairs"]
    for row in [1, 2] {
      expect tab.texts(css(".batch:nth-child({row}) .note")) == both_notes
    }

    tab.click("Batch 11")
    expect tab.texts(css(".note")) == both_notes
  })
}

test "pairs that are sent back again carry only the new note" {
  play(() => {
    team = three_rewashes()
    team.combine([4, 5, 6])
    team.wash_and_divide(7, 33, 5, 2, note: "Still dark")
    expect team.washer.open_tab("/batches/8").texts(css(".note")) == ["Still dark"]
    team.split(8, 3)
    expect team.washer.open_tab("/batches/9").texts(css(".note")) == ["Still dark (from batch 7)"]
  })
}

test "the floor shortens a long list of notes, and the batch's screen has them all" {
  play(() => {
    team = crew_with(order_for("Harbor", 250, 300))
    for batch in 1..=5 { team.wash_and_divide(batch, 50, 10, 0, note: "Dark") }
    team.combine([6, 7, 8, 9, 10])
    notes: List<Text> = List.filled_by(5, i => "Dark (from batch {i + 1})")
    tab = team.washer.open_tab("/floor")
    expect tab.texts(css("p.note")) == notes[..3]
    tab.click("2 more notes")
    expect tab.texts(css(".note")) == notes
  })
}

fn figures_and_rounds(tab: BrowserTab) -> List<Text> { tab.texts(css(".alert, .overview, .round")) }

test "combining leaves the order's figures and the divisions, and adds a line to the history" {
  play(() => {
    team = three_rewashes()
    before = figures_and_rounds(team.planner.open_tab("/orders/101"))
    team.combine([4, 5, 6])
    if each(false, true) {
      kill()
      start([])
    }

    tab = team.inspector.open_tab("/orders/101")
    expect figures_and_rounds(tab) == before and margins(tab) == ["17"]
    expect tab.texts(css(".round-name")) == ["Wash 1 300 pairs", "Wash 2 40 pairs"]
    expect history(tab) == ["Combined batches 4, 5 and 6 into batch 7", "Entered with 300 pairs"]
    expect tab.texts(css(".history small"))[0].starts_with("wes, ")

    tab.visit("/batches/1")
    expect outcome(tab) == ["86", "12", "2"]
    tab.click("batch 4")
    expect tab.texts(css(".replaced small"))[0].starts_with("Combined by wes, Mar 1, 2027")
    tab.click("Batch 7")
    expect tab.is_visible("40 pairs") and tab.is_visible("Wash 2 of 3")
    expect tab.texts(css(".last-step")) == ["Queued 1 hour ago"]
    expect tab.texts(css(".note")) == both_notes
    expect tab.texts(css(".origins a")) == ["Batch 4", "Batch 5", "Batch 6"]
  })
}

test "pairs that were split on their last wash are warned of once" {
  play(() => {
    team = crew_with(order_for("Harbor", 55, 60))
    team.wash_and_divide(1, 48, 12, 0)
    team.split(2, 6)
    expect team.washer.open_tab("/orders/101").texts(css(".alert"))
      == ["12 pairs are on the last wash. At least 7 must pass, or the order will be short."]
  })
}

test "an order's screen shows every batch once, and which went into which" {
  play(() => {
    tab = thrice_regrouped().washer.open_tab("/orders/101")
    expect tab.texts(css(".tile b")) == [1, 4, 2, 5, 3, 6, 7, 8, 9, 10, 11].map(it => "Batch {it}")
    expect tab.texts(css(".tile[href='/batches/7'] .trail"))
      == ["From batches 4 and 5", "Split into batches 8 to 10"]
    expect tab.texts(css(".tile[href='/batches/9'] .trail"))
      == ["From batch 7", "Combined into batch 11"]
    expect tab.texts(css(".tile.is-open b")) == ["Batch 8", "Batch 11"]
    expect history(tab)[..3] == [
      "Combined batches 6, 9 and 10 into batch 11",
      "Split batch 7 into batches 8 to 10",
      "Combined batches 4 and 5 into batch 7",
    ]
    expect tab.texts(css(".history small"))[1].starts_with("pia, ")
  })
}

test "a replaced batch's screen offers no work, and shows a batch that was removed" {
  play(() => {
    team = crew_with(order_for("Harbor", 240, 250, batch_size: 250))
    team.split(1, 120)
    team.recount(4, 10, 0)
    tab = signed_in("manager").open_tab("/batches/1")
    expect tab.texts(css(".replaced li")) == ["Batch 2", "Batch 3", "Batch 4 (removed)"]
    expect tab.count(css(".replaced a")) == 2 and tab.count(css("main button")) == 0
    tab.click("Batch 2")
    expect tab.is_visible("Was it miscounted?") and tab.texts(css(".origins a")) == ["Batch 1"]

    for batch in [2, 3] { team.recount(batch, 120, 0) }
    order = team.washer.open_tab("/orders/101")
    expect order.texts(css(".tile b")) == ["Batch 1"] and not order.is_visible("Wash by wash")
  })
}
