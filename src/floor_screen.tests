import test_tabs { css, role }
import server/scenarios { becomes_true, wait }
import ./account { signed_in }
import ./main { play }
import ./support/crew { Crew, crew_with, order_for, shown_batch }
import ./support/screens { batches_in, is_told, lane_sizes }

with scenarios, test_tabs

// Roomy has batches 1 to 5, and Harbor 6 and 7. Batch 6 has sent 12 pairs back, as batch 8.
fn busy_floor() -> Crew {
  team = crew_with(order_for("Roomy", 200, 250, batch_size: 50, wash_limit: 3))
  team.enter(order_for("Harbor", 96, 100))
  team.wash_and_divide(6, 45, 12, 3, note: "Too dark")
  team
}

test "the floor has the tightest order first, and its rewashes before its other batches" {
  play(() => {
    tab = busy_floor().washer.open_tab("/floor")
    expect tab.texts(css(".group .badge")) == ["1 to spare", "50 to spare"]
    expect batches_in(tab, "waiting") == [
      "Batch 8 12 pairs", "Batch 7 40 pairs", "Batch 1 50 pairs", "Batch 2 50 pairs",
      "Batch 3 50 pairs",
    ]
    expect tab.texts(css(".wash-count"))[..3] == ["Wash 2 of 2", "Wash 1 of 2", "Wash 1 of 3"]
    expect tab.count(css(".drops i")) == 13 and tab.count(css(".drops i.is-used")) == 6
    expect tab.texts(css(".note")) == ["Too dark"]
    expect lane_sizes(tab) == ["7 batches, 302 pairs", "0 batches, 0 pairs", "0 batches, 0 pairs"]

    tab.click("Show 2 more")
    expect batches_in(tab, "waiting").size == 7
  })
}

test "a search finds a batch by its number, its order or its customer" {
  play(() => {
    tab = busy_floor().washer.open_tab("/floor")
    tab.type("Search", "5")
    expect batches_in(tab, "waiting") == ["Batch 5 50 pairs"]
    tab.type("Search", each("102", " harb"))
    expect batches_in(tab, "waiting") == ["Batch 8 12 pairs", "Batch 7 40 pairs"]
    expect tab.count(css(".empty", text: "Nothing here matches.")) == 2
  })
}

test "a search shows a batch that has its order's number, or is asked for as it's labeled" {
  play(() => {
    team = crew_with(order_for("Harbor", 90, 1200, batch_size: 10))
    tab = team.washer.open_tab("/floor")
    tab.type("Search", each("101", "Batch 101"))
    expect batches_in(tab, "waiting").has("Batch 101 10 pairs")
  })
}

test "a washer moves a batch along, while an inspector watches and has no washer's buttons" {
  play(() => {
    team = busy_floor()
    (washer, inspector) = (team.washer.open_tab("/floor"), team.inspector.open_tab("/floor"))
    washer.click("Start batch 7")
    wait(1s)
    washer.click("Put back batch 7")
    expect batches_in(washer, "washing").is_empty()
    wait(1s)
    washer.click("Start batch 7")
    expect becomes_true(2s, () => batches_in(inspector, "washing") == ["Batch 7 40 pairs"])
    expect inspector.count(css(".batch button")) == 0

    wait(1s)
    washer.click("Finish batch 7")
    expect becomes_true(2s, () => batches_in(inspector, "washed") == ["Batch 7 40 pairs"])
    expect inspector.has_text(css(".lane-washed"), "Washed by wes")
  })
}

test "a washer whose press arrives second is told who has the batch" {
  play(() => {
    team = busy_floor()
    slow = signed_in("manager").open_tab("/floor")
    slow.set_network(:late_request(2s))
    slow.click("Start batch 7")
    team.start(7)
    wait(5s)
    expect is_told(slow, "Batch 7 is in the machine. wes started it.")
  })
}

test "a late press doesn't end a wash that has been put back and started again" {
  play(() => {
    team = busy_floor()
    team.start(7)
    slow = signed_in("manager").open_tab(each("/floor", "/batches/7"))
    slow.set_network(:late_request(1s))
    slow.click(each("Finish batch 7", "Put back batch 7"))
    team.put_back(7)
    team.start(7)
    wait(5s)
    expect shown_batch(team.washer, 7).progress is :washing(_)
  })
}

test "a washer's first press finishes a wash that someone else started while they watched" {
  play(() => {
    team = busy_floor()
    tab = signed_in("manager").open_tab(each("/floor", "/batches/7"))
    team.recount(7, 40, 41)
    wait(3s)
    team.start(7)
    wait(3s)
    tab.click("Finish batch 7")
    expect shown_batch(team.washer, 7).progress is :washed(_)
  })
}

test "a washer on the floor is warned when an order goes short, until it's closed" {
  play(() => {
    team = busy_floor()
    tab = team.washer.open_tab("/floor")
    expect tab.count(css(".short-count")) == 0
    team.wash_and_divide(8, 9, 0, 3)
    expect becomes_true(2s, () => tab.texts(css(".short-count")) == ["1 short"])
    expect tab.texts(css(".group .badge")) == ["2 short", "50 to spare"]
    team.close(102, true)
    expect becomes_true(2s, () => tab.count(css(".short-count")) == 0)
  })
}

test "a phone opens on its owner's lane, and can switch to another" {
  play(() => {
    tab = busy_floor().inspector.open_tab("/floor")
    tab.resize(390, 800)
    expect tab.is_visible("Nothing is waiting for an inspector.") and not tab.is_visible("Batch 8")
    tab.click(role(:button, "To wash"))
    expect tab.is_visible("Batch 8") and not tab.overflows_horizontally(css("html"))
  })
}

test "only a last wash is marked as one, and no batch that's washing is folded away" {
  play(() => {
    team = busy_floor()
    team.wash_and_divide(1, 43, 7, 0)
    for batch in 2..=5 { team.start(batch) }
    tab = team.washer.open_tab("/floor")
    expect tab.texts(css(".is-rewash .wash-count")) == ["Wash 2 of 2", "Wash 2 of 3"]
    expect tab.texts(css(".wash-count.is-last")) == ["Wash 2 of 2"]
    expect batches_in(tab, "washing").size == 4
  })
}
