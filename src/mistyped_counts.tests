// What happens while a box holds something that isn't a count.
import test_tabs { BrowserTab }
import server/scenarios { wait }
import ./main { play }
import ./orders
import ./support/crew { Crew, crew_with, order_for, shown_batch }
import ./support/laundries { washed_batch }
import ./support/screens {
  all_errors, box_errors, count_wanted, field_errors, forecast, legend, margins, no_forecast,
  outcome, press_if_enabled,
}

with scenarios, test_tabs

fn is_undivided(team: Crew) -> Bool { shown_batch(team.washer, 1).progress is :washed(_) }

test "a mistyped count stays in its box, and nothing is saved until it's retyped" {
  play(() => {
    team = washed_batch()
    tab = team.inspector.open_tab("/batches/1")
    typo = each("8.", "8,", "8-", "1 2", "1O", "3+5", "1.5", "-1", "1000001")
    tab.type("Spoiled", typo)
    press_if_enabled(tab, "Passed: the rest")
    press_if_enabled(tab, "Divide the batch")
    tab.press_in("Spoiled", "enter")
    expect tab.value("Spoiled") == typo and tab.value("Passed") == ""
    expect box_errors(tab, "spoiled") == [count_wanted] and is_undivided(team)

    tab.type("Spoiled", "8")
    expect all_errors(tab).is_empty()
    tab.click("Passed: the rest")
    expect tab.value("Passed") == "52"
    tab.click("Divide the batch")
    tab.click("Spoil them")
    expect legend(tab)[..3] == ["52 passed", "40 unfinished", "8 spoiled"]
    expect margins(tab) == ["3"] and tab.is_visible("Can't be filled")
  })
}

test "pairs that were mistyped under Wash again aren't passed" {
  play(() => {
    team = washed_batch()
    tab = team.inspector.open_tab("/batches/1")
    tab.type("Wash again", "12.")
    tab.type("Spoiled", "2")
    press_if_enabled(tab, "Passed: the rest")
    press_if_enabled(tab, "Divide the batch")
    expect is_undivided(team) and forecast(tab) == [no_forecast]

    tab.type("Wash again", "12")
    tab.click("Passed: the rest")
    tab.click("Divide the batch")
    expect legend(tab)[..3] == ["46 passed", "52 unfinished", "2 spoiled"]
    tab.click("batch 3")
    expect tab.is_visible("12 pairs") and tab.is_visible("Wash 2 of 2")
  })
}

test "pairs that were mistyped under Passed aren't spoiled" {
  play(() => {
    tab = washed_batch().inspector.open_tab("/batches/1")
    tab.type("Passed", "50.")
    press_if_enabled(tab, "Spoiled: the rest")
    expect tab.value("Spoiled") == "" and tab.value("Passed") == "50."
  })
}

test "a mistyped box's own plus and minus do nothing, but the others' work" {
  play(() => {
    tab = washed_batch().inspector.open_tab("/batches/1")
    tab.type("Spoiled", "8.")
    press_if_enabled(tab, each("Spoiled: one more", "Spoiled: one fewer"))
    expect tab.value("Spoiled") == "8."
    tab.click("Wash again: one more")
    expect tab.value("Wash again") == "1" and tab.value("Spoiled") == "8."
  })
}

test "a mistyped count isn't taken for 0, but an empty box is" {
  play(() => {
    team = washed_batch()
    tab = team.inspector.open_tab("/batches/1")
    tab.type("Spoiled", "8.")
    tab.type("Passed", "60")
    expect forecast(tab) == [no_forecast]
    press_if_enabled(tab, "Divide the batch")
    expect is_undivided(team)

    tab.type("Spoiled", "")
    expect forecast(tab) == ["Every pair is counted."]
    tab.click("Divide the batch")
    expect outcome(tab) == ["60", "0", "0"]
  })
}

test "a count may have a comma or a leading zero" {
  play(() => {
    team = crew_with(order_for("Harbor", 1400, 1500, batch_size: 1500))
    team.wash(1)
    tab = team.inspector.open_tab("/batches/1")
    tab.type("Passed", "1,200")
    tab.type("Spoiled", "08")
    tab.click("Wash again: the rest")
    expect tab.value("Wash again") == "292"
    tab.click("Divide the batch")
    expect outcome(tab) == ["1,200", "292", "8"]
  })
}

test "what was typed under Wash again stops nothing once a lower limit takes that box away" {
  play(() => {
    team = washed_batch()
    tab = team.inspector.open_tab("/batches/1")
    tab.type("Wash again", each("12", "12."))
    team.set_wash_limit(1)
    wait(3s)  // Keys are ignored just after the box that has the focus goes.
    expect forecast(tab) == ["60 pairs left to count."] and not tab.is_visible("Wash again")
    tab.type("Passed", "60")
    tab.click("Divide the batch")
    expect outcome(tab) == ["60", "0", "0"]
  })
}

// Fills in each number of the form that's open, with a typo in one, and tries to save it.
fn expect_typo_to_stop(tab: BrowserTab, labels: [Str], save: Str) {
  for mistyped in labels {
    for label in labels {
      tab.type(label, if label == mistyped { "8." } else { "8" })
    }

    tab.click(save)
    expect tab.value(mistyped) == "8." and field_errors(tab) == ["Enter a whole number."]
  }
}

test "a planner's forms keep a mistyped number too, and save nothing" {
  play(() => {
    planner = washed_batch().planner
    board = planner.send(Server.orders.board())
    terms: [Str] = ["Pairs required", "Washes it can bear"]
    delivery: [Str] = ["Pairs received", "Pairs to a batch"]

    tab = planner.open_tab("/orders/new")
    tab.type("Customer", "Quay")
    tab.type("Style and finish", "Raw")
    expect_typo_to_stop(tab, terms + delivery, "Enter the order")
    tab.visit("/orders/101")
    tab.click("Edit")
    expect_typo_to_stop(tab, terms, "Save")
    tab.click("Cancel")
    tab.click("Receive more")
    expect_typo_to_stop(tab, delivery, "Add to the order")
    tab.visit("/batches/2")
    expect_typo_to_stop(tab, ["Pairs in this batch"], "Save the count")
    expect planner.send(Server.orders.board()) == board
  })
}
