// A planner's recount of a batch.
import tasks
import test_tabs { css }
import server/scenarios { wait }
import ../share/tally { Tally }
import ./account { signed_in }
import ./main { play }
import ./orders
import ./support/crew {
  ask_for_recount, crew_with, dividing, order_for, recounting, shown_batch, whole_order,
}
import ./support/laundries { both_waiting, order_under_way, washed_batch }
import ./support/screens {
  forecast, form_errors, history, is_told, legend, margins, note_box, outcome,
}

with scenarios, test_tabs

// ## On the server

test "an unwashed batch can be recounted or removed, and its number isn't used again" {
  play(() => {
    team = crew_with(order_for("Harbor", 90, 100))
    team.recount(1, 60, 63)
    expect team.planner.send(recounting(1, 60, 58)) fails e and e.code == "changed_elsewhere"
    team.recount(2, 40, 0)
    expect whole_order(team.washer, 101).summary.tally == Tally { received: 63, unfinished: 63 }

    team.wash_and_divide(1, 60, 3, 0)
    expect whole_order(team.washer, 101).batches.map(batch => batch.number) == [1, 3]
  })
}

test "a washed batch can be recounted, up to the order's limit, and stays washed" {
  play(() => {
    team = washed_batch()
    washed = shown_batch(team.washer, 1).progress
    for (was, now, received, spare) in [
      (60, 62, 102, 7), (62, 54, 94, -1), (54, 1, 41, -54), (1, 999_960, 1_000_000, 999_905),
    ] {
      team.recount(1, was, now)
      order = whole_order(team.washer, 101)
      expect order.summary.tally == Tally { received, unfinished: received }
      expect order.summary.tally.spare(95) == spare
      expect team.washer.send(Server.orders.short_count()) == (if spare < 0 { 1 } else { 0 })
      expect order.history[0].amendment == :recounted(1, was, now)
      expect order.batches[0].pairs == now and order.batches[0].progress == washed
    }

    expect team.planner.send(recounting(1, 999_960, 999_961)) fails e
      and e.message == "An order can't have more than 1,000,000 pairs."
  })
}

test "a washed batch isn't removed, and one that's washing, divided or a rewash isn't recounted" {
  play(() => {
    team = washed_batch()
    team.recount(1, 60, 54)
    expect team.planner.send(recounting(1, 54, 0)) fails e
      and e.message == "A washed batch can't be removed, so its count has to be at least 1."
    expect team.inspector.send(recounting(1, 54, 55)) fails e and e.kind is :forbidden
    team.start(2)
    expect team.planner.send(recounting(2, 40, 41)) fails e
      and e.message == "Batch 2 is in the machine. wes started it."
    team.inspector.send(dividing(1, 50, 4, 0))
    expect team.planner.send(recounting(1, 54, 55)) fails e
      and e.message == "ida has already divided batch 1."

    if each(false, true) { team.wash(3) }
    expect team.planner.send(recounting(3, 4, each(0, 3))) fails e
      and e.message
        == "A rewash can't be recounted. A pair that's missing from it is counted as spoiled."
  })
}

test "of a recount and a division that arrive together, just one is saved" {
  play(() => {
    team = washed_batch()
    simulate(only: [], () => {
      replies = tasks.map_index(2, i => {
        if i == 0 {
          team.planner.post_call(recounting(1, 60, 58))
        } else {
          team.inspector.post_call(dividing(1, 57, 0, 3, is_confirmed: false))
        }
      })

      expect replies.map(reply => reply.status()).sorted() == [200, 400]
      tally = whole_order(team.washer, 101).summary.tally
      if replies[0].status() == 200 {
        expect replies[1].contains("Those add up to 60, but the batch has 58.")
        expect tally == Tally { received: 98, unfinished: 98 }
      } else {
        expect replies[0].contains("ida has already divided batch 1.")
        expect tally == Tally { received: 100, passed: 57, spoiled: 3, unfinished: 40 }
      }
    })
  })
}

// ## On the screens

test "a planner recounts a dry batch or removes it, and can't recount a rewash" {
  play(() => {
    tab = order_under_way().planner.open_tab("/batches/4")
    tab.type("Pairs in this batch", "48")
    tab.click("Save the count")
    expect tab.address() == "/orders/101" and tab.is_visible("190 required of 198 received")
    tab.visit("/batches/4")
    tab.type("Pairs in this batch", "0")
    tab.click("Save the count")
    expect tab.address() == "/orders/101" and tab.is_visible("190 required of 150 received")
    expect history(tab)[..2] == ["Removed batch 4, of 48 pairs", "Recounted batch 4 from 50 to 48"]
    tab.visit("/batches/7")
    expect not tab.is_visible("Save the count")
  })
}

test "an order whose batches have all been removed is short, until more pairs are received" {
  play(() => {
    team = both_waiting()
    for batch in [1, 2] { team.recount(batch, 100, 0) }
    tab = team.planner.open_tab("/orders/101")
    expect tab.is_visible("This order has no batches.")
      and tab.texts(css(".margin")) == ["180 short"]

    tab.click("Receive more")
    tab.type("Pairs received", "190")
    tab.type("Pairs to a batch", "100")
    tab.click("Add to the order")
    expect tab.texts(css(".tile :is(b, small)"))
      == ["Batch 3", "100 pairs, wash 1", "Batch 4", "90 pairs, wash 1"]
    expect tab.texts(css(".margin")) == ["10 more can be lost"] and tab.is_visible("On track")
  })
}

test "an inspector's counts and note outlast a recount, and then divide the batch" {
  play(() => {
    team = washed_batch()
    (tab, office) = (team.inspector.open_tab("/batches/1"), team.planner.open_tab("/batches/1"))
    tab.type("Spoiled", "3")
    tab.type("Passed", "55")
    tab.type(note_box, "Streaks")
    tab.click("Divide the batch")
    expect form_errors(tab).size == 1 and not tab.is_visible("Save the count")

    office.type("Pairs in this batch", "58")
    office.click("Save the count")
    expect office.is_visible("Recounted batch 1 from 60 to 58")
    wait(3s)
    expect legend(tab) == ["0 passed", "98 unfinished", "0 spoiled", "95 required of 98 received"]
    expect margins(tab) == ["3"] and tab.is_visible("Divide its 58 pairs")
    expect tab.value("Spoiled") == "3"
      and tab.value("Passed") == "55"
      and tab.value(note_box) == "Streaks"
    expect forecast(tab)[0] == "Every pair is counted." and form_errors(tab).is_empty()

    tab.click("Divide the batch")
    expect legend(tab) == ["55 passed", "40 unfinished", "3 spoiled", "95 required of 98 received"]
    expect margins(tab) == ["0"] and tab.is_visible("Streaks")
  })
}

test "a manager gets both forms, and goes on dividing after their own recount" {
  play(() => {
    _ = washed_batch()
    tab = signed_in("manager").open_tab("/batches/1")
    tab.type("Passed", "58")
    tab.type("Pairs in this batch", "58")
    tab.click("Save the count")
    expect forecast(tab) == ["Every pair is counted."]
    tab.click("Divide the batch")
    expect outcome(tab) == ["58", "0", "0"] and tab.count(css("form")) == 0
  })
}

test "a recount can make an order short with no question, but can't remove a washed batch" {
  play(() => {
    tab = washed_batch().planner.open_tab("/batches/1")
    expect tab.texts(css(".hint")) == ["This corrects the order's number received too."]
    tab.type("Pairs in this batch", "0")
    tab.click("Save the count")
    expect tab.is_visible("A washed batch can't be removed, so its count has to be at least 1.")
    tab.type("Pairs in this batch", "54")
    tab.click("Save the count")
    expect tab.is_visible("Can't be filled") and tab.texts(css(".short-count")) == ["1 short"]
    tab.visit("/batches/1")
    expect tab.is_visible("This batch is waiting for an inspector.")
    expect tab.has_text(css(".last-step"), "Washed by wes")
  })
}

test "no recount is offered for a batch that's in a machine, is divided or is a rewash" {
  play(() => {
    team = washed_batch()
    team.start(2)
    team.inspector.send(dividing(1, 56, 4, 0))
    if each(false, true) { team.wash(3) }
    tab = team.planner.open_tab("/")
    for batch in 1..=3 {
      tab.visit("/batches/{batch}")
      expect tab.is_visible("Batch {batch}") and not tab.is_visible("Save the count")
    }
  })
}

test "an inspector whose division loses to a recount is told, even once the new size is shown" {
  play(() => {
    team = washed_batch()
    tab = team.inspector.open_tab("/batches/1")
    is_asked = each(false, true)
    tab.type("Spoiled", if is_asked { "6" } else { "3" })
    tab.click("Passed: the rest")
    if not is_asked { tab.set_network(:late_request(1s)) }
    tab.click("Divide the batch")
    team.recount(1, 60, 58)
    wait(5s)
    if is_asked { tab.click("Spoil them") }
    expect form_errors(tab) == ["Those add up to 60, but the batch has 58.{ask_for_recount}"]
    expect forecast(tab) == ["That's 2 pairs too many."]
    expect shown_batch(team.washer, 1).progress is :washed(_)
  })
}

test "they're also told if they've left the screen by then" {
  play(() => {
    team = washed_batch()
    tab = team.inspector.open_tab("/batches/1")
    tab.click("Passed: the rest")
    tab.set_network(:late_request(1500ms))
    tab.click("Divide the batch")
    team.recount(1, 60, 58)
    tab.click("Back to the floor")
    wait(5s)
    expect is_told(tab, "Those add up to 60, but the batch has 58.")
    expect tab.is_visible("Inspect batch 1")
  })
}

test "a planner whose recount loses to a division is told" {
  play(() => {
    team = washed_batch()
    tab = team.planner.open_tab("/batches/1")
    tab.type("Pairs in this batch", "58")
    tab.set_network(:late_request(1s))
    tab.click("Save the count")
    team.inspector.send(dividing(1, 57, 0, 3))
    wait(5s)
    expect is_told(tab, "ida has already divided batch 1.")
    expect outcome(tab) == ["57", "0", "3"]
  })
}
