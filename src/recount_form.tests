// Recounting a batch that's already on the inspection table.
import test_tabs { css }
import server/scenarios { wait }
import ./account { signed_in }
import ./main { play }
import ./support/crew { ask_for_recount, dividing, shown_batch }
import ./support/laundries { washed_batch }
import ./support/screens { forecast, form_errors, is_told, legend, margins, note_box, outcome }

with scenarios, test_tabs

test "an inspector's counts and note outlast a recount, and then divide the batch" {
  play(() => {
    team = washed_batch()
    (tab, office) = (team.inspector.open_tab("/batches/1"), team.planner.open_tab("/batches/1"))
    tab.type("Spoiled", "3")
    tab.type("Passed", "55")
    tab.type(note_box, "Streaks")
    tab.click("Divide the batch")
    expect form_errors(tab).size == 1 and not tab.is_visible("Save the count")

    office.type("Pairs in this batch", "58")
    office.click("Save the count")
    expect office.is_visible("Recounted batch 1 from 60 to 58")
    wait(3s)
    expect legend(tab) == ["0 passed", "98 unfinished", "0 spoiled", "95 required of 98 received"]
    expect margins(tab) == ["3"] and tab.is_visible("Divide its 58 pairs")
    expect tab.value("Spoiled") == "3"
      and tab.value("Passed") == "55"
      and tab.value(note_box) == "Streaks"
    expect forecast(tab)[0] == "Every pair is counted." and form_errors(tab).is_empty()

    tab.click("Divide the batch")
    expect legend(tab) == ["55 passed", "40 unfinished", "3 spoiled", "95 required of 98 received"]
    expect margins(tab) == ["0"] and tab.is_visible("Streaks")
  })
}

test "a manager gets both forms, and goes on dividing after their own recount" {
  play(() => {
    _ = washed_batch()
    tab = signed_in("manager").open_tab("/batches/1")
    tab.type("Passed", "58")
    tab.type("Pairs in this batch", "58")
    tab.click("Save the count")
    expect forecast(tab) == ["Every pair is counted."]
    tab.click("Divide the batch")
    expect outcome(tab) == ["58", "0", "0"] and tab.count(css("form")) == 0
  })
}

test "a recount can make an order short with no question, but can't remove a washed batch" {
  play(() => {
    tab = washed_batch().planner.open_tab("/batches/1")
    expect tab.texts(css(".hint")) == ["This corrects the order's number received too."]
    tab.type("Pairs in this batch", "0")
    tab.click("Save the count")
    expect tab.is_visible("A washed batch can't be removed, so its count has to be at least 1.")
    tab.type("Pairs in this batch", "54")
    tab.click("Save the count")
    expect tab.is_visible("Can't be filled") and tab.texts(css(".short-count")) == ["1 short"]
    tab.visit("/batches/1")
    expect tab.is_visible("This batch is waiting for an inspector.")
    expect tab.has_text(css(".last-step"), "Washed by wes")
  })
}

test "no recount is offered for a batch that's in a machine, is divided or is a rewash" {
  play(() => {
    team = washed_batch()
    team.start(2)
    team.inspector.send(dividing(1, 56, 4, 0))
    if each(false, true) { team.wash(3) }
    tab = team.planner.open_tab("/")
    for batch in 1..=3 {
      tab.visit("/batches/{batch}")
      expect tab.is_visible("Batch {batch}") and not tab.is_visible("Save the count")
    }
  })
}

test "an inspector whose division loses to a recount is told, even once the new size is shown" {
  play(() => {
    team = washed_batch()
    tab = team.inspector.open_tab("/batches/1")
    is_asked = each(false, true)
    tab.type("Spoiled", if is_asked { "6" } else { "3" })
    tab.click("Passed: the rest")
    if not is_asked { tab.set_network(:late_request(1s)) }
    tab.click("Divide the batch")
    team.recount(1, 60, 58)
    wait(5s)
    if is_asked { tab.click("Spoil them") }
    expect form_errors(tab) == ["Those add up to 60, but the batch has 58.{ask_for_recount}"]
    expect forecast(tab) == ["That's 2 pairs too many."]
    expect shown_batch(team.washer, 1).progress is :washed(_)
  })
}

test "they're also told if they've left the screen by then" {
  play(() => {
    team = washed_batch()
    tab = team.inspector.open_tab("/batches/1")
    tab.click("Passed: the rest")
    tab.set_network(:late_request(1500ms))
    tab.click("Divide the batch")
    team.recount(1, 60, 58)
    tab.click("Back to the floor")
    wait(5s)
    expect is_told(tab, "Those add up to 60, but the batch has 58.")
    expect tab.is_visible("Inspect batch 1")
  })
}

test "a planner whose recount loses to a division is told" {
  play(() => {
    team = washed_batch()
    tab = team.planner.open_tab("/batches/1")
    tab.type("Pairs in this batch", "58")
    tab.set_network(:late_request(1s))
    tab.click("Save the count")
    team.inspector.send(dividing(1, 57, 0, 3))
    wait(5s)
    expect is_told(tab, "ida has already divided batch 1.")
    expect outcome(tab) == ["57", "0", "3"]
  })
}
