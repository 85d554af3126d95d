// What a planner can do to an order once it's in the laundry.
import calls { Edit, ExportCall, Seen }
import tasks
import server/scenarios
import ../share/delivery { Delivery }
import ../share/tally { Tally }
import ../share/terms { Terms }
import ./floor
import ./laundry { Crew, crew, dividing, order_for, recounting, shown_batch, whole_order }
import ./main { play }
import ./orders

with scenarios

// Order 101 needs 90 of its 100 pairs, which are in batches 1 and 2.
fn one_order() -> Crew {
  team = crew()
  _ = team.planner.send(Server.orders.enter(order_for("Harbor", 90, 100)))
  team
}

fn changing_limit(was: Int, now: Int) -> ExportCall<Terms> {
  terms = order_for("Harbor", 90, 100).terms
  Server.orders.revise(
    101,
    Edit.of(Terms { ..terms, wash_limit: was }, Terms { ..terms, wash_limit: now }),
  )
}

fn receiving(pairs: Int, batch_size: Int = 60) -> ExportCall<()> {
  Server.orders.receive(101, Delivery { pairs, batch_size })
}

test "the wash limit can be raised, but never set below a wash that pairs have been sent to" {
  play(() => {
    team = one_order()
    team.wash_and_divide(1, 50, 10, 0)
    expect team.planner.send(changing_limit(2, 1)) fails e
      and e.message == "Some pairs have already been sent to wash 2, so the limit can't be lower."
    team.wash(3)
    _ = team.planner.send(changing_limit(2, 3))
    team.inspector.send(dividing(3, 6, 4, 0))
    expect shown_batch(team.washer, 4).wash == 3
    expect team.planner.send(changing_limit(2, 5)) fails e and e.code == "changed_elsewhere"
  })
}

test "if the limit is lowered just as pairs are sent back, only one of those happens" {
  play(() => {
    team = one_order()
    team.wash(1)
    simulate(only: [], () => {
      replies = tasks.map_index(2, i => {
        if i == 0 {
          team.planner.post_call(changing_limit(2, 1))
        } else {
          team.inspector.post_call(dividing(1, 50, 10, 0))
        }
      })

      expect replies.map(reply => reply.status()).sorted() == [200, 400]
      order = whole_order(team.planner, 101)
      expect order.batches.all(batch => batch.wash <= order.summary.terms.wash_limit)
    })
  })
}

test "more pairs can be received, up to the most that an order can have" {
  play(() => {
    team = one_order()
    team.planner.send(receiving(999_900, batch_size: 5_000))
    order = whole_order(team.washer, 101)
    expect order.summary.tally.unfinished == 1_000_000 and order.batches.size == 202
    expect team.planner.send(receiving(1)) fails e
      and e.message == "An order can't have more than 1,000,000 pairs."
  })
}

test "a batch can be recounted or removed until its first wash, and its number isn't used again" {
  play(() => {
    team = one_order()
    _ = team.planner.send(recounting(1, 60, 63))
    expect team.planner.send(recounting(1, 60, 58)) fails e and e.code == "changed_elsewhere"
    _ = team.planner.send(recounting(2, 40, 0))
    expect whole_order(team.washer, 101).summary.tally == Tally { received: 63, unfinished: 63 }

    too_late = "A batch can only be recounted before its first wash."
    team.wash(1)
    expect team.planner.send(recounting(1, 63, 60)) fails e and e.message == too_late
    team.inspector.send(dividing(1, 60, 3, 0))
    expect team.planner.send(recounting(3, 3, 0)) fails e and e.message == too_late
  })
}

test "nothing happens to a closed order until it's reopened" {
  play(() => {
    team = one_order()
    team.wash(1)
    team.close(101, true)
    expect team.washer.send(Server.orders.board()).is_empty()
    expect team.washer.send(Server.floor.work()).is_empty()
    for reply in [
      team.washer.post_call(Server.floor.start_wash(2)),
      team.inspector.post_call(dividing(1, 60, 0, 0)),
      team.planner.post_call(receiving(5)),
      team.planner.post_call(recounting(2, 40, 41)),
      team.planner.post_call(changing_limit(2, 3)),
    ] {
      expect reply.contains("Order 101 has been closed. A planner can reopen it.")
    }

    team.close(101, false)
    team.inspector.send(dividing(1, 60, 0, 0))
  })
}

test "an order isn't closed from a screen that's out of date" {
  play(() => {
    team = one_order()
    closing = Server.orders.set_closed(Seen.of(whole_order(team.planner, 101).summary), true)
    if each(true, false) {
      team.wash_and_divide(1, 60, 0, 0)
    } else {
      team.close(101, true)
      team.close(101, false)
    }

    expect team.planner.send(closing) fails e and e.code == "changed_elsewhere"
  })
}

test "only a planner can change an order" {
  play(() => {
    team = one_order()
    closing = Server.orders.set_closed(Seen.of(whole_order(team.planner, 101).summary), true)
    for other in [copy team.washer, copy team.inspector] {
      for reply in [
        other.post_call(receiving(5)),
        other.post_call(recounting(2, 40, 41)),
        other.post_call(changing_limit(2, 3)),
        other.post_call(closing),
      ] {
        expect reply.contains("Only a planner can enter or change an order.")
      }
    }
  })
}
