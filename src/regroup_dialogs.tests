// Combining and splitting, from the floor.
import test_tabs { BrowserTab, css }
import server/scenarios { wait }
import ./account { signed_in }
import ./main { play }
import ./support/crew { Crew, crew_with, order_for, whole_order }
import ./support/laundries { both_waiting, three_rewashes }
import ./support/screens { all_errors, batches_in, is_told, wash_by_wash }

with scenarios, test_tabs

test "a split shows its sizes first, is saved once if its reply is lost, and tells the numbers" {
  play(() => {
    team = three_rewashes()
    tab = each(copy team.washer, copy team.planner).open_tab("/floor")
    tab.click("Split batch 5")
    tab.type("Pairs per batch", "8")
    expect tab.is_visible("That makes 2 batches of 8 pairs, and 1 of 4.")
    tab.set_network(each(:ok, :lost_reply(1)))
    tab.click("Split the batch")
    wait(5m)
    expect tab.has_text(css(".toast"), "Split batch 5 into batches 7 to 9.")
    expect tab.count(css("dialog")) == 0
    expect team.on_floor() == [(4, 12), (7, 8), (8, 8), (9, 4), (6, 8)]
    expect whole_order(team.washer, 101).history.size == 2
  })
}

test "a size that won't do is kept, and splits nothing" {
  play(() => {
    team = crew_with(order_for("Harbor", 240, 251, batch_size: 250))
    tab = team.washer.open_tab("/floor")
    expect not tab.is_visible("Split batch 2")
    tab.click("Split batch 1")
    for typed in ["1", "0", "250", "12o"] {
      tab.type("Pairs per batch", typed)
      expect tab.is_visible("Enter from 2 to 249.")
      tab.click("Split the batch")
      expect all_errors(tab).size == 1 and tab.value("Pairs per batch") == typed
    }

    expect team.on_floor() == [(1, 250), (2, 1)]
  })
}

test "a split of a batch that was recounted is refused, and then goes by its new size" {
  play(() => {
    team = crew_with(order_for("Harbor", 50, 60))
    tab = team.washer.open_tab("/floor")
    tab.click("Split batch 1")
    tab.type("Pairs per batch", "30")
    team.recount(1, 60, 58)
    wait(3s)
    tab.click("Split the batch")
    expect all_errors(tab) == ["Nothing was saved, since batch 1 has changed. Its count is now 58."]
    expect tab.is_visible("That makes 1 batch of 30 pairs, and 1 of 28.")
    tab.click("Split the batch")
    expect batches_in(tab, "waiting") == ["Batch 2 30 pairs", "Batch 3 28 pairs"]
  })
}

test "a split of a batch that has been removed says so" {
  play(() => {
    team = crew_with(order_for("Harbor", 50, 60))
    tab = team.washer.open_tab("/floor")
    tab.click("Split batch 1")
    tab.type("Pairs per batch", "30")
    team.recount(1, 60, 0)
    wait(3s)
    tab.click("Split the batch")
    expect all_errors(tab)
      == ["Nothing was saved, since batch 1 has changed. There's no such batch now."]
  })
}

fn choose(tab: BrowserTab, batches: [Int]) {
  tab.click("Combine batches of order 101")
  for batch in batches { tab.click("Choose batch {batch}") }
}

test "a washer sees how many pairs are chosen, and is told the new batch's number" {
  play(() => {
    tab = three_rewashes().washer.open_tab("/floor")
    choose(tab, [4])
    expect tab.is_disabled("Combine them")
    tab.click("Choose all 3")
    tab.click("Choose batch 5")
    expect tab.texts(css(".total")) == ["20 pairs chosen, in 2 batches."]
    tab.click("Choose batch 5")
    expect tab.texts(css(".total")) == ["40 pairs chosen, in 3 batches."]
    tab.set_network(each(:ok, :lost_reply(1)))
    tab.click("Combine them")
    wait(5m)
    expect tab.has_text(css(".toast"), "Combined into batch 7, of 40 pairs.")
    expect batches_in(tab, "waiting") == ["Batch 7 40 pairs"]
      and tab.count(css("dialog, .combine")) == 0
  })
}

test "only waiting batches on one wash can be chosen, whatever the search, and not by an inspector" {
  play(() => {
    team = crew_with(order_for("Harbor", 200, 240))
    team.wash_and_divide(1, 50, 10, 0)
    team.start(2)
    expect team.inspector.open_tab("/floor").count(css(".group button")) == 0
    tab = team.planner.open_tab("/floor?search=3")
    choose(tab, [3])
    expect tab.texts(css(".choice b")) == ["Batch 5", "Batch 3", "Batch 4"]
    expect tab.is_disabled("Choose batch 5") and not tab.is_disabled("Choose batch 4")
  })
}

test "a combining that a recount overtakes is refused, and can be pressed again" {
  play(() => {
    team = crew_with(order_for("Harbor", 90, 100))
    tab = team.washer.open_tab("/floor")
    choose(tab, [1, 2])
    expect tab.is_visible("100 pairs chosen")
    tab.set_network(:late_request(2s))
    tab.click("Combine them")
    team.recount(2, 40, 38)
    wait(10s)
    tab.set_network(:ok)
    expect all_errors(tab) == ["Nothing was saved, since batch 2 has changed. Its count is now 38."]
    expect tab.is_visible("98 pairs chosen") and team.on_floor() == [(1, 60), (2, 38)]
    tab.click("Combine them")
    expect batches_in(tab, "waiting") == ["Batch 3 98 pairs"]
  })
}

test "a chosen batch that someone starts isn't left out until the washer has been told" {
  play(() => {
    team = three_rewashes()
    tab = team.planner.open_tab("/floor")
    choose(tab, [4, 5, 6])
    team.start(5)
    wait(3s)
    tab.click("Combine them")
    expect all_errors(tab) is [refusal] and refusal.contains("batch 5 has changed")
    expect tab.texts(css(".total")) == ["20 pairs chosen, in 2 batches."]
    tab.click("Combine them")
    expect team.on_floor() == [(7, 20), (5, 20)]
  })
}

test "a combining is refused if a chosen batch has been run again, and then shows its new wash" {
  play(() => {
    team = three_rewashes()
    tab = team.planner.open_tab("/floor")
    choose(tab, [4, 5, 6])
    team.run_again_and_put_back(5)
    tab.click("Combine them")
    expect all_errors(tab) == ["Batches on different washes can't be combined."]
    expect tab.texts(css(".choices .wash-count")) == ["Wash 3 of 3", "Wash 2 of 3"]
    expect tab.is_enabled("Choose batch 4")
    tab.click("Choose batch 5")
    tab.click("Combine them")
    expect team.on_floor() == [(5, 20), (7, 20)]
  })
}

test "on a phone, 200 batches are combined and split again in a few presses" {
  set_time_limit(2m)
  play(() => {
    team = crew_with(order_for("Harbor", 1, 2000, batch_size: 10))
    team.split(200, 5)
    tab = team.washer.open_tab("/floor")
    tab.resize(360, 700)
    expect not tab.overflows_horizontally(css("html"))
    choose(tab, [])
    tab.click("Choose the first 200")
    expect not tab.overflows_horizontally(css("dialog"))
    tab.click("Combine them")
    expect batches_in(tab, "waiting") == ["Batch 202 5 pairs", "Batch 203 1,995 pairs"]

    // The message stays, and mustn't cover the way to the other screens.
    expect not tab.bounding_box(css(".toast")).overlaps(tab.bounding_box(css("nav")))
    for screen in ["All orders", "Floor"] { tab.click(screen) }
    tab.click("Split batch 203")
    tab.type("Pairs per batch", "10")
    tab.click("Split the batch")
    expect tab.texts(css(".lane-waiting > header small")) == ["201 batches, 2,000 pairs"]
    for screen in ["/batches/203", "/orders/101"] {
      tab.visit(screen)
      expect not tab.overflows_horizontally(css("html"))
    }
  })
}

test "a washer who closes a dialog while its press is on the way is still told how it ended" {
  play(() => {
    team = three_rewashes()
    tab = team.washer.open_tab("/floor")
    (is_split, is_overtaken) = (each(true, false), each(false, true))
    if is_split {
      tab.click("Split batch 5")
      tab.type("Pairs per batch", "8")
    } else {
      choose(tab, [4, 5])
    }

    tab.set_network(:late_request(2s))
    tab.click(if is_split { "Split the batch" } else { "Combine them" })
    tab.press("escape")
    if is_overtaken { team.split(5, 10) }
    wait(10s)
    if is_overtaken {
      expect is_told(tab, "since batch 5 has changed")
    } else {
      expect tab.has_text(css(".toast"), if is_split { "batches 7 to 9" } else { "batch 7" })
    }
  })
}

// ## The message with the new numbers

fn ten_batches() -> Crew {
  team = crew_with(order_for("Harbor", 1000, 1200, batch_size: 120))
  team
}

fn split_in_half(tab: BrowserTab, batch: Int) {
  tab.click("Split batch {batch}")
  tab.type("Pairs per batch", "60")
  tab.click("Split the batch")
}

fn is_clear_of_messages(tab: BrowserTab, target: Str) -> Bool {
  box = tab.bounding_box(target)
  not tab.bounding_boxes(css(".toasts, .toast")).any(message => message.overlaps(box))
}

test "on a phone, only the newest message stays, and it covers nothing that's needed next" {
  play(() => {
    team = ten_batches()
    tab = team.washer.open_tab("/floor")
    tab.resize(390, 664)
    for batch in [1, 2] { split_in_half(tab, batch) }
    wait(1m)
    expect tab.texts(css(".toast"))
      == ["Split batch 2 into batches 13 and 14. That's 2 batches of 60 pairs. ×"]
    expect not tab.is_visible(css(".toast > :not(span, [aria-label=Dismiss])"))
    tab.scroll_by(css("html"), 0.0, 2000.0)
    expect is_clear_of_messages(tab, "Combine batches of order 101")

    choose(tab, [3, 4])
    for target in [css("b", text: "240 pairs chosen"), "Cancel", "Combine them", css("dialog")] {
      expect is_clear_of_messages(tab, target)
    }

    tab.click("Combine them")
    expect tab.texts(css(".toast")) == ["Combined into batch 15, of 240 pairs. ×"]
    expect team.on_floor().has((15, 240))
    tab.click("Dismiss")
    expect tab.count(css(".toast, .has-message")) == 0
  })
}

test "the message waits for any dialog to close, even one that was open before it came" {
  play(() => {
    team = ten_batches()
    team.start(3)
    tab = signed_in("manager").open_tab("/floor")
    tab.set_network(:late_request(2s))
    split_in_half(tab, 1)
    tab.press("escape")
    tab.click("Run again batch 3")
    wait(10s)
    tab.set_network(:ok)
    expect not tab.is_visible(css(".toast"))
    tab.click("Cancel")
    expect tab.has_text(css(".toast"), "batches 11 and 12")

    tab.click(css(".lane-waiting h3 a"))
    tab.click(each("Receive more", "Close"))
    expect not tab.is_visible(css(".toast"))
    tab.click("Cancel")
    expect tab.has_text(css(".toast"), "batches 11 and 12")
  })
}

test "batches that were all run again are combined on their new wash, and the message stays" {
  play(() => {
    team = both_waiting()
    tab = team.washer.open_tab("/floor")
    choose(tab, [1, 2])
    for batch in [1, 2] { team.run_again_and_put_back(batch) }
    tab.click("Combine them")
    message = "Combined into batch 3, of 200 pairs."
    expect tab.has_text(css(".toast"), message)

    wait(10m)
    tab.click("Batch 3")
    expect tab.has_text(css(".toast"), message) and tab.is_visible("Wash 2 of 5")
    expect tab.texts(css(".origins :is(h2, a)")) == ["Combined from", "Batch 1", "Batch 2"]
    expect wash_by_wash(team) == [[200, 0, 0, 0, 200], [200, 0, 0, 200, 0]]
  })
}
