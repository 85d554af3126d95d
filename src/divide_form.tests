// The form in which an inspector divides a batch. divide_form_model.tests uses it at random.
import test_tabs { css, open_blank_tab }
import server/scenarios { becomes_true, wait }
import ../share/tally { Tally }
import ./account { sign_in_by_form, signed_in }
import ./main { play }
import ./people { invited }
import ./support/crew {
  ask_for_recount, Crew, crew_with, dividing, order_for, requiring, shown_batch, whole_order,
}
import ./support/laundries { both_waiting, washed_batch }
import ./support/screens {
  all_errors, box_errors, count_wanted, forecast, form_errors, is_told, legend, margins,
  no_forecast, note_box, outcome, press_if_enabled,
}

with scenarios, test_tabs

fn is_undivided(team: Crew) -> Bool { shown_batch(team.washer, 1).progress is :washed(_) }

test "an inspector divides a batch once, whatever the network does, and sees what that did" {
  play(() => {
    tab = washed_batch().inspector.open_tab("/floor")
    tab.click("Inspect batch 1")
    expect forecast(tab) == ["60 pairs left to count."]
    tab.type("Wash again", "12")
    for _ in 0..3 { tab.click("Spoiled: one more") }
    tab.click("Spoiled: one fewer")
    expect forecast(tab) == ["46 pairs left to count.", "The order will have 3 pairs to spare."]
    tab.click("Passed: the rest")
    expect tab.value("Passed") == "46" and forecast(tab)[0] == "Every pair is counted."
    tab.type(note_box, "Streaks")
    tab.set_network(each(:ok, :lost_reply(1), :repeat(5s)))
    tab.click("Divide the batch")
    wait(45s)

    expect outcome(tab) == ["46", "12", "2"] and tab.count(css(".alert")) == 0
    expect margins(tab) == ["3"]
    expect legend(tab) == ["46 passed", "52 unfinished", "2 spoiled", "95 required of 100 received"]
    expect tab.attribute(css(".bar .spoiled"), "style") == "width: 2%;"
    tab.click("batch 3")
    expect tab.is_visible("12 pairs")
      and tab.is_visible("Wash 2 of 2")
      and tab.is_visible("Streaks")
  })
}

test "nothing can be sent back from a last wash, and losing just the spare pairs needs no question" {
  play(() => {
    team = washed_batch()
    team.inspector.send(dividing(1, 50, 10, 0))
    team.wash(3)
    tab = team.inspector.open_tab("/batches/3")
    expect tab.is_visible("This fabric can't bear another wash.")
      and not tab.is_visible("Wash again")
    tab.type("Spoiled", "5")
    tab.type("Passed", "5")
    tab.click("Divide the batch")
    expect outcome(tab) == ["5", "0", "5"] and tab.is_visible("Tight")
  })
}

test "an inspector whose counts arrive second is told, and shown the other's" {
  play(() => {
    team = washed_batch()
    slow = invited("ivy", :inspector).0.open_tab("/batches/1")
    slow.click("Passed: the rest")
    slow.set_network(:late_request(2s))
    slow.click("Divide the batch")
    team.inspector.send(dividing(1, 50, 9, 1))
    wait(10s)
    expect slow.is_visible("ida divided this batch first. These are their counts, and not yours.")
    expect outcome(slow) == ["50", "9", "1"]
  })
}

// ## Counts that are kept

test "counts and a note are still there after a look at the order" {
  play(() => {
    team = washed_batch()
    tab = team.inspector.open_tab("/batches/1")
    for _ in 0..3 { tab.click("Spoiled: one more") }
    tab.type("Wash again", "12")
    tab.type(note_box, "Streaks")
    tab.click("Harbor")
    tab.back()
    expect tab.value("Spoiled") == "3" and tab.value("Wash again") == "12"

    tab.click("Passed: the rest")
    tab.press_in("Passed", "enter")
    expect outcome(tab) == ["45", "12", "3"] and tab.is_visible("Streaks")
  })
}

test "counts and a note are back after a reload, until they're discarded" {
  play(() => {
    team = both_waiting()
    team.wash(1)
    tab = team.inspector.open_tab("/batches/1")
    tab.type("Spoiled", "3")
    tab.type("Wash again", "7")
    tab.type(note_box, "Streaks")
    tab.reload()
    boxes: [Str] = ["Spoiled", "Wash again", "Passed", note_box]
    expect boxes.map(box => tab.value(box)) == ["3", "7", "", "Streaks"]

    tab.click("Discard")
    expect boxes.all(box => tab.value(box).is_empty())
    expect forecast(tab) == ["100 pairs left to count."] and is_undivided(team)
    tab.reload()
    expect boxes.all(box => tab.value(box).is_empty()) and not tab.is_visible("Discard")
  })
}

const unsaved = "You typed this earlier, and it hasn't been saved."

test "kept counts stay with their batch, and are only called unsaved if they are" {
  play(() => {
    team = washed_batch()
    team.wash(2)
    tab = team.inspector.open_tab("/batches/1")
    tab.click("Spoiled: one more")
    tab.visit("/batches/2")
    expect tab.value("Spoiled") == ""

    tab.click("Passed: the rest")
    tab.set_network(:late_reply(1s))
    tab.click("Divide the batch")
    tab.reload()
    wait(5s)
    expect outcome(tab) == ["40", "0", "0"] and not tab.is_visible(unsaved)

    signed_in("manager").send(dividing(1, 60, 0, 0))
    tab.visit("/batches/1")
    expect outcome(tab) == ["60", "0", "0"] and tab.is_visible(unsaved)
  })
}

// ## Counts that are refused

test "counts that don't add up aren't saved" {
  play(() => {
    team = washed_batch()
    tab = team.inspector.open_tab("/batches/1")
    tab.type("Passed", "56")
    tab.type("Spoiled", "40")
    expect forecast(tab) == ["That's 36 pairs too many."]
    tab.click("Divide the batch")
    expect tab.is_visible("Those add up to 96, but the batch has 60.{ask_for_recount}")
    expect is_undivided(team)
  })
}

test "the message about a wrong total goes once the counts are mended" {
  play(() => {
    tab = washed_batch().inspector.open_tab("/batches/1")
    tab.type("Spoiled", "3")
    tab.type("Passed", "50")
    tab.click("Divide the batch")
    expect form_errors(tab) == ["Those add up to 53, but the batch has 60.{ask_for_recount}"]
    if each(true, false) { tab.type("Passed", "57") } else { tab.click("Passed: the rest") }
    expect forecast(tab)[0] == "Every pair is counted." and form_errors(tab).is_empty()
  })
}

test "an inspector is told if the limit is lowered before their counts arrive" {
  play(() => {
    team = washed_batch()
    tab = team.inspector.open_tab("/batches/1")
    tab.click("Wash again: the rest")
    tab.set_network(:late_request(1s))
    tab.click("Divide the batch")
    team.set_wash_limit(1)
    wait(5s)
    expect form_errors(tab)
      == ["This fabric can't bear another wash. Each pair has to pass or be spoiled."]
    tab.click("Passed: the rest")
    expect form_errors(tab).is_empty()
  })
}

// ## A box that holds something that isn't a count

test "a mistyped count stays in its box, and nothing is saved until it's retyped" {
  play(() => {
    team = washed_batch()
    tab = team.inspector.open_tab("/batches/1")
    typo = each("8.", "8,", "8-", "1 2", "1O", "3+5", "1.5", "-1", "1000001")
    tab.type("Spoiled", typo)
    press_if_enabled(tab, "Passed: the rest")
    press_if_enabled(tab, "Divide the batch")
    tab.press_in("Spoiled", "enter")
    expect tab.value("Spoiled") == typo and tab.value("Passed") == ""
    expect box_errors(tab, "spoiled") == [count_wanted] and is_undivided(team)

    tab.type("Spoiled", "8")
    expect all_errors(tab).is_empty()
    tab.click("Passed: the rest")
    expect tab.value("Passed") == "52"
    tab.click("Divide the batch")
    tab.click("Spoil them")
    expect legend(tab)[..3] == ["52 passed", "40 unfinished", "8 spoiled"]
    expect margins(tab) == ["3"] and tab.is_visible("Can't be filled")
  })
}

test "pairs that were mistyped under Wash again aren't passed" {
  play(() => {
    team = washed_batch()
    tab = team.inspector.open_tab("/batches/1")
    tab.type("Wash again", "12.")
    tab.type("Spoiled", "2")
    press_if_enabled(tab, "Passed: the rest")
    press_if_enabled(tab, "Divide the batch")
    expect is_undivided(team) and forecast(tab) == [no_forecast]

    tab.type("Wash again", "12")
    tab.click("Passed: the rest")
    tab.click("Divide the batch")
    expect legend(tab)[..3] == ["46 passed", "52 unfinished", "2 spoiled"]
    tab.click("batch 3")
    expect tab.is_visible("12 pairs") and tab.is_visible("Wash 2 of 2")
  })
}

test "pairs that were mistyped under Passed aren't spoiled" {
  play(() => {
    tab = washed_batch().inspector.open_tab("/batches/1")
    tab.type("Passed", "50.")
    press_if_enabled(tab, "Spoiled: the rest")
    expect tab.value("Spoiled") == "" and tab.value("Passed") == "50."
  })
}

test "a mistyped box's own plus and minus do nothing, but the others' work" {
  play(() => {
    tab = washed_batch().inspector.open_tab("/batches/1")
    tab.type("Spoiled", "8.")
    press_if_enabled(tab, each("Spoiled: one more", "Spoiled: one fewer"))
    expect tab.value("Spoiled") == "8."
    tab.click("Wash again: one more")
    expect tab.value("Wash again") == "1" and tab.value("Spoiled") == "8."
  })
}

test "a mistyped count isn't taken for 0, but an empty box is" {
  play(() => {
    team = washed_batch()
    tab = team.inspector.open_tab("/batches/1")
    tab.type("Spoiled", "8.")
    tab.type("Passed", "60")
    expect forecast(tab) == [no_forecast]
    press_if_enabled(tab, "Divide the batch")
    expect is_undivided(team)

    tab.type("Spoiled", "")
    expect forecast(tab) == ["Every pair is counted."]
    tab.click("Divide the batch")
    expect outcome(tab) == ["60", "0", "0"]
  })
}

test "a count may have a comma or a leading zero" {
  play(() => {
    team = crew_with(order_for("Harbor", 1400, 1500, batch_size: 1500))
    team.wash(1)
    tab = team.inspector.open_tab("/batches/1")
    tab.type("Passed", "1,200")
    tab.type("Spoiled", "08")
    tab.click("Wash again: the rest")
    expect tab.value("Wash again") == "292"
    tab.click("Divide the batch")
    expect outcome(tab) == ["1,200", "292", "8"]
  })
}

test "a count can't have a comma in a language that uses one for decimals" {
  play(() => {
    team = crew_with(order_for("Harbor", 1400, 1500, batch_size: 1500, wash_limit: 5))
    team.wash(1)
    tab = open_blank_tab()
    tab.set_language("de")
    tab.visit("/batches/1")
    sign_in_by_form(tab, "ida", "a-password")
    tab.type("Passed", "1,200")
    expect tab.value("Passed") == "1,200" and forecast(tab) == [no_forecast]
    expect tab.is_disabled("Divide the batch")

    tab.type("Passed", "1200")
    tab.click("Wash again: the rest")
    expect tab.value("Wash again") == "300"
    tab.click("Divide the batch")
    expect whole_order(team.washer, 101).summary.tally
      == Tally { received: 1500, passed: 1200, unfinished: 300 }
    expect team.on_floor() == [(2, 300)]
  })
}

test "what was typed under Wash again stops nothing once a lower limit takes that box away" {
  play(() => {
    team = washed_batch()
    tab = team.inspector.open_tab("/batches/1")
    tab.type("Wash again", each("12", "12."))
    team.set_wash_limit(1)
    wait(3s)  // Keys are ignored just after the box that has the focus goes.
    expect forecast(tab) == ["60 pairs left to count."] and not tab.is_visible("Wash again")
    tab.type("Passed", "60")
    tab.click("Divide the batch")
    expect outcome(tab) == ["60", "0", "0"]
  })
}

// ## A division that makes the order short

test "an inspector is asked before they sink an order, and the planner's board then warns" {
  play(() => {
    team = washed_batch()
    (tab, board) = (team.inspector.open_tab("/batches/1"), team.planner.open_tab("/"))
    tab.type("Spoiled", "6")
    tab.click("Passed: the rest")
    expect forecast(tab)[1] == "The order will be 1 pair short."
    tab.click("Divide the batch")
    tab.click("Count again")
    expect is_undivided(team) and board.count(css(".alert")) == 0

    tab.click("Divide the batch")
    tab.set_network(each(:ok, :lost_reply(1)))
    tab.click("Spoil them")
    wait(5s)
    expect outcome(tab) == ["54", "0", "6"] and tab.is_visible("Can't be filled")
    expect becomes_true(2s, () => board.is_visible("1 order can no longer be filled."))
  })
}

// Each of these takes 3 of the order's 5 spare pairs.
type Setback = spoiled_elsewhere | recounted | more_required

fn Crew.set_back(self, setback: Setback) {
  match setback {
    :spoiled_elsewhere => @wash_and_divide(2, 37, 0, 3)
    :recounted => @recount(2, 40, 37)
    :more_required => { _ = @planner.send(requiring(101, @terms(), 98)) }
  }
}

test "an inspector is also asked if the order loses its margin while their counts are on the way" {
  play(() => {
    team = washed_batch()
    tab = invited("ivy", :inspector).0.open_tab("/batches/1")
    tab.type("Spoiled", "3")
    tab.click("Passed: the rest")
    tab.set_network(:late_request(1s))
    tab.click("Divide the batch")
    team.set_back(each(Setback.all))
    wait(5s)
    expect is_undivided(team)

    tab.click("Spoil them")
    expect outcome(tab) == ["57", "0", "3"] and tab.is_visible("Can't be filled")
  })
}

test "an inspector who leaves before they can be asked is told that nothing was saved" {
  play(() => {
    tab = washed_batch().inspector.open_tab("/batches/1")
    tab.type("Spoiled", "6")
    tab.click("Passed: the rest")
    tab.set_network(:late_request(1s))
    tab.click("Divide the batch")
    tab.click("Back to the floor")
    wait(5s)
    expect is_told(tab, "Batch 1 wasn't divided.") and tab.is_visible("Inspect batch 1")
  })
}

test "an inspector isn't asked again about an order that's already short" {
  play(() => {
    team = washed_batch()
    team.wash_and_divide(2, 34, 0, 6)
    tab = team.inspector.open_tab("/batches/1")
    tab.type("Spoiled", "1")
    tab.click("Passed: the rest")
    tab.click("Divide the batch")
    expect outcome(tab) == ["59", "0", "1"] and margins(tab) == ["2"]
  })
}
