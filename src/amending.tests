// Receiving more pairs for an order, changing its terms, and closing it.
import tasks
import test_tabs { css }
import server/scenarios { becomes_true }
import ./account { signed_in }
import ./floor
import ./main { play }
import ./orders
import ./support/crew {
  crew_with, dividing, order_for, receiving, recounting, shown_batch, starting, whole_order,
}
import ./support/laundries { both_waiting, order_under_way }
import ./support/screens { history, margins }

with scenarios, test_tabs

// ## On the server

test "the wash limit can be raised, but never set below a wash that pairs have been sent to" {
  play(() => {
    team = crew_with(order_for("Harbor", 90, 100))
    team.wash_and_divide(1, 50, 10, 0)
    expect team.set_wash_limit(1) fails e
      and e.message == "Some pairs have already been sent to wash 2, so the limit can't be lower."
    team.wash(3)
    late_change = team.changing_limit(5)
    team.set_wash_limit(3)
    team.inspector.send(dividing(3, 6, 4, 0))
    expect shown_batch(team.washer, 4).wash == 3
    expect team.planner.send(late_change) fails e and e.code == "changed_elsewhere"
  })
}

test "if the limit is lowered just as pairs are sent back, only one of those happens" {
  play(() => {
    team = crew_with(order_for("Harbor", 90, 100))
    team.wash(1)
    lowering = team.changing_limit(1)
    simulate(only: [], () => {
      replies = tasks.map_index(2, i => {
        if i == 0 {
          team.planner.post_call(lowering)
        } else {
          team.inspector.post_call(dividing(1, 50, 10, 0))
        }
      })

      expect replies.map(reply => reply.status()).sorted() == [200, 400]
      order = whole_order(team.planner, 101)
      expect order.batches.all(batch => batch.wash <= order.summary.terms.wash_limit)
    })
  })
}

test "more pairs can be received, up to the most that an order can have" {
  play(() => {
    team = crew_with(order_for("Harbor", 90, 100))
    team.planner.send(receiving(101, 999_900, batch_size: 5_000))
    order = whole_order(team.washer, 101)
    expect order.summary.tally.unfinished == 1_000_000 and order.batches.size == 202
    expect team.planner.send(receiving(101, 1)) fails e
      and e.message == "An order can't have more than 1,000,000 pairs."
  })
}

test "nothing happens to a closed order until it's reopened" {
  play(() => {
    team = crew_with(order_for("Harbor", 90, 100))
    team.wash(1)
    team.close(101, true)
    expect team.washer.send(Server.orders.board()).is_empty()
    expect team.washer.send(Server.floor.work()).is_empty()
    for reply in [
      team.washer.post_call(starting(2)),
      team.inspector.post_call(dividing(1, 60, 0, 0)),
      team.planner.post_call(receiving(101, 5)),
      team.planner.post_call(recounting(1, 60, 58)),
      team.planner.post_call(recounting(2, 40, 41)),
      team.planner.post_call(team.changing_limit(3)),
    ] {
      expect reply.contains("Order 101 has been closed. A planner can reopen it.")
    }

    team.close(101, false)
    team.inspector.send(dividing(1, 60, 0, 0))
  })
}

test "only a planner can change an order" {
  play(() => {
    team = crew_with(order_for("Harbor", 90, 100))
    closing = team.closing(101, true)
    for other in [copy team.washer, copy team.inspector] {
      for reply in [
        other.post_call(receiving(101, 5)),
        other.post_call(recounting(2, 40, 41)),
        other.post_call(team.changing_limit(3)),
        other.post_call(closing),
      ] {
        expect reply.contains("Only a planner can enter or change an order.")
      }
    }
  })
}

// ## On the screens

test "a planner rescues a short order with more pairs, and a lower number required" {
  play(() => {
    team = order_under_way()
    team.wash_and_divide(4, 40, 0, 10)
    tab = team.planner.open_tab("/orders/101")
    expect margins(tab) == ["7"] and tab.is_visible("Can't be filled")
    tab.click("Receive more")
    tab.type("Pairs received", "5")
    tab.type("Pairs to a batch", "50")
    tab.click("Add to the order")
    expect margins(tab) == ["2"] and tab.is_visible("Can't be filled")

    tab.click("Edit")
    tab.type("Pairs required", "120")
    tab.type("Washes it can bear", "2")
    tab.click("Save")
    expect tab.is_visible(
      "Some pairs have already been sent to wash 3, so the limit can't be lower."
    )
    tab.type("Washes it can bear", "4")
    tab.click("Save")
    expect tab.is_visible("Filled") and margins(tab) == ["4"]
    expect history(tab) == [
      "Changed the number required from 190 to 120 and the wash limit from 3 to 4",
      "Received another 5 pairs",
      "Entered with 200 pairs",
    ]
    expect tab.texts(css(".history small"))[0] == "pia, Mar 1, 2027, 9:00 AM"
  })
}

test "two planners' edits don't overwrite each other" {
  play(() => {
    first = order_under_way().planner.open_tab("/orders/101")
    second = signed_in("manager").open_tab("/orders/101")
    for (tab, required) in [(first, "180"), (second, "185")] {
      tab.click("Edit")
      tab.type("Pairs required", required)
    }

    first.click("Save")
    second.click("Save")
    expect second.has_text(css("dialog"), "while you were editing")
    expect history(first)[0] == "Changed the number required from 190 to 180"
  })
}

test "closing an order takes it from an inspector, until it's reopened" {
  play(() => {
    team = order_under_way()
    (tab, bench) = (team.planner.open_tab("/orders/101"), team.inspector.open_tab("/batches/3"))
    tab.click("Close")
    expect tab.is_visible(
      "84 pairs passed, of 190 required. Nobody will be able to work on the unfinished 109 pairs. You can reopen it."
    )
    tab.click("Close the order")
    expect not tab.is_visible("Edit")
    expect becomes_true(
      2s,
      () => bench.is_visible("Order 101 is closed, so nobody can work on this batch."),
    )
    tab.click("Reopen")
    expect history(tab)[..2] == ["Reopened", "Closed"]
    expect becomes_true(2s, () => bench.is_visible("Divide the batch"))

    bench.visit("/orders/101")
    expect bench.count(css("main button")) == 0
  })
}

test "an edit adds a line only if it changes something, and a closed order isn't overdue" {
  play(() => {
    tab = both_waiting().planner.open_tab("/orders/101")
    tab.click("Edit")
    tab.click("Save")
    expect not tab.is_visible("Save") and history(tab) == ["Entered with 200 pairs"]

    tab.click("Edit")
    tab.type("Customer", "Quay")
    tab.type("Due (optional)", "2027-02-26")
    tab.click("Save")
    expect history(tab) == [
      "Changed the customer from “Harbor” to “Quay” and the due date from none to Feb 26, 2027",
      "Entered with 200 pairs",
    ]
    expect tab.texts(css(".due")) == ["Overdue since Feb 26, 2027"]

    tab.click("Close")
    tab.click("Close the order")
    expect tab.texts(css(".due")) == ["Due Feb 26, 2027"]
    tab.click("Reopen")
    expect tab.texts(css(".due")) == ["Overdue since Feb 26, 2027"]
  })
}
