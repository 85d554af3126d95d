// What a planner can do to an order once it's in the laundry.
import tasks
import server/scenarios
import ../share/tally { Tally }
import ./floor
import ./main { play }
import ./orders
import ./support/crew {
  crew_with, dividing, order_for, receiving, recounting, shown_batch, starting, whole_order,
}
import ./support/laundries { washed_batch }

with scenarios

test "the wash limit can be raised, but never set below a wash that pairs have been sent to" {
  play(() => {
    team = crew_with(order_for("Harbor", 90, 100))
    team.wash_and_divide(1, 50, 10, 0)
    expect team.set_wash_limit(1) fails e
      and e.message == "Some pairs have already been sent to wash 2, so the limit can't be lower."
    team.wash(3)
    late_change = team.changing_limit(5)
    team.set_wash_limit(3)
    team.inspector.send(dividing(3, 6, 4, 0))
    expect shown_batch(team.washer, 4).wash == 3
    expect team.planner.send(late_change) fails e and e.code == "changed_elsewhere"
  })
}

test "if the limit is lowered just as pairs are sent back, only one of those happens" {
  play(() => {
    team = crew_with(order_for("Harbor", 90, 100))
    team.wash(1)
    lowering = team.changing_limit(1)
    simulate(only: [], () => {
      replies = tasks.map_index(2, i => {
        if i == 0 {
          team.planner.post_call(lowering)
        } else {
          team.inspector.post_call(dividing(1, 50, 10, 0))
        }
      })

      expect replies.map(reply => reply.status()).sorted() == [200, 400]
      order = whole_order(team.planner, 101)
      expect order.batches.all(batch => batch.wash <= order.summary.terms.wash_limit)
    })
  })
}

test "more pairs can be received, up to the most that an order can have" {
  play(() => {
    team = crew_with(order_for("Harbor", 90, 100))
    team.planner.send(receiving(101, 999_900, batch_size: 5_000))
    order = whole_order(team.washer, 101)
    expect order.summary.tally.unfinished == 1_000_000 and order.batches.size == 202
    expect team.planner.send(receiving(101, 1)) fails e
      and e.message == "An order can't have more than 1,000,000 pairs."
  })
}

test "an unwashed batch can be recounted or removed, and its number isn't used again" {
  play(() => {
    team = crew_with(order_for("Harbor", 90, 100))
    team.recount(1, 60, 63)
    expect team.planner.send(recounting(1, 60, 58)) fails e and e.code == "changed_elsewhere"
    team.recount(2, 40, 0)
    expect whole_order(team.washer, 101).summary.tally == Tally { received: 63, unfinished: 63 }

    team.wash_and_divide(1, 60, 3, 0)
    expect whole_order(team.washer, 101).batches.map(batch => batch.number) == [1, 3]
  })
}

test "a washed batch can be recounted, up to the order's limit, and stays washed" {
  play(() => {
    team = washed_batch()
    washed = shown_batch(team.washer, 1).progress
    for (was, now, received, spare) in [
      (60, 62, 102, 7), (62, 54, 94, -1), (54, 1, 41, -54), (1, 999_960, 1_000_000, 999_905),
    ] {
      team.recount(1, was, now)
      order = whole_order(team.washer, 101)
      expect order.summary.tally == Tally { received, unfinished: received }
      expect order.summary.tally.spare(95) == spare
      expect team.washer.send(Server.orders.short_count()) == (if spare < 0 { 1 } else { 0 })
      expect order.history[0].amendment == :recounted(1, was, now)
      expect order.batches[0].pairs == now and order.batches[0].progress == washed
    }

    expect team.planner.send(recounting(1, 999_960, 999_961)) fails e
      and e.message == "An order can't have more than 1,000,000 pairs."
  })
}

test "a washed batch isn't removed, and one that's washing, divided or a rewash isn't recounted" {
  play(() => {
    team = washed_batch()
    team.recount(1, 60, 54)
    expect team.planner.send(recounting(1, 54, 0)) fails e
      and e.message == "A washed batch can't be removed, so its count has to be at least 1."
    expect team.inspector.send(recounting(1, 54, 55)) fails e and e.kind is :forbidden
    team.start(2)
    expect team.planner.send(recounting(2, 40, 41)) fails e
      and e.message == "Batch 2 is in the machine. wes started it."
    team.inspector.send(dividing(1, 50, 4, 0))
    expect team.planner.send(recounting(1, 54, 55)) fails e
      and e.message == "ida has already divided batch 1."

    if each(false, true) { team.wash(3) }
    expect team.planner.send(recounting(3, 4, each(0, 3))) fails e
      and e.message
        == "A rewash can't be recounted. A pair that's missing from it is counted as spoiled."
  })
}

test "of a recount and a division that arrive together, just one is saved" {
  play(() => {
    team = washed_batch()
    simulate(only: [], () => {
      replies = tasks.map_index(2, i => {
        if i == 0 {
          team.planner.post_call(recounting(1, 60, 58))
        } else {
          team.inspector.post_call(dividing(1, 57, 0, 3, is_confirmed: false))
        }
      })

      expect replies.map(reply => reply.status()).sorted() == [200, 400]
      tally = whole_order(team.washer, 101).summary.tally
      if replies[0].status() == 200 {
        expect replies[1].contains("Those add up to 60, but the batch has 58.")
        expect tally == Tally { received: 98, unfinished: 98 }
      } else {
        expect replies[0].contains("ida has already divided batch 1.")
        expect tally == Tally { received: 100, passed: 57, spoiled: 3, unfinished: 40 }
      }
    })
  })
}

test "nothing happens to a closed order until it's reopened" {
  play(() => {
    team = crew_with(order_for("Harbor", 90, 100))
    team.wash(1)
    team.close(101, true)
    expect team.washer.send(Server.orders.board()).is_empty()
    expect team.washer.send(Server.floor.work()).is_empty()
    for reply in [
      team.washer.post_call(starting(2)),
      team.inspector.post_call(dividing(1, 60, 0, 0)),
      team.planner.post_call(receiving(101, 5)),
      team.planner.post_call(recounting(1, 60, 58)),
      team.planner.post_call(recounting(2, 40, 41)),
      team.planner.post_call(team.changing_limit(3)),
    ] {
      expect reply.contains("Order 101 has been closed. A planner can reopen it.")
    }

    team.close(101, false)
    team.inspector.send(dividing(1, 60, 0, 0))
  })
}

test "only a planner can change an order" {
  play(() => {
    team = crew_with(order_for("Harbor", 90, 100))
    closing = team.closing(101, true)
    for other in [copy team.washer, copy team.inspector] {
      for reply in [
        other.post_call(receiving(101, 5)),
        other.post_call(recounting(2, 40, 41)),
        other.post_call(team.changing_limit(3)),
        other.post_call(closing),
      ] {
        expect reply.contains("Only a planner can enter or change an order.")
      }
    }
  })
}
