// Combining and splitting, by the exports.
import tasks
import server/scenarios
import ../share/regrouping { numbers_in, Regrouping }
import ../share/tally { Tally }
import ./account { signed_in }
import ./main { play }
import ./people { invited }
import ./support/crew {
  Crew, crew_with, dividing, order_for, receiving, recounting, shown_batch, starting, whole_order,
}
import ./support/laundries { three_rewashes }

with scenarios

const wrong_role = "Only a washer or a planner can combine or split batches."
const wrong_number = "Choose from 2 to 200 different batches."

test "a washer, a planner or a manager combines batches into one that keeps their place" {
  play(() => {
    team = three_rewashes()
    who = each(copy team.washer, copy team.planner, signed_in("manager"))
    expect who.send(team.combining([5, 4])) == Regrouping { from: [5, 4], first: 7, last: 7 }
    expect team.on_floor() == [(7, 32), (6, 8)]
    made = shown_batch(who, 7)
    expect made.wash == 2 and made.progress == :waiting(shown_batch(who, 4).queued_at)
  })
}

// Batches 5 and 6 are on wash 2, 7 is on wash 3 and 8 on its first. 10 is order 102's, on wash 2.
fn mixed_floor() -> Crew {
  team = three_rewashes()
  team.wash_and_divide(4, 8, 4, 0)
  team.planner.send(receiving(101, 10, batch_size: 10))
  team.enter(order_for("Juno", 10, 60))
  team.wash_and_divide(9, 50, 10, 0)
  team
}

test "only different batches of one order and one wash are combined" {
  play(() => {
    team = mixed_floor()
    before = team.on_floor()
    for other in [7, 8] {
      expect team.washer.send(team.combining([5, other])) fails e
        and e.message == "Batches on different washes can't be combined."
    }

    expect team.washer.send(team.combining([5, 10])) fails e
      and e.message == "Batches of different orders can't be combined."
    choices: List<List<Int>> = [[5, 5], [5, 6, 5], [5], []]
    for batches in choices {
      expect team.washer.send(team.combining(batches)) fails e and e.message == wrong_number
    }

    expect team.on_floor() == before
  })
}

test "batches aren't regrouped by an inspector, in a closed order or from a machine" {
  play(() => {
    team = mixed_floor()
    call = each(team.combining([5, 6]), team.splitting(6, 4))
    expect team.inspector.send(call) fails e and e.message == wrong_role
    team.close(101, true)
    expect team.washer.send(call) fails e
      and e.message == "Order 101 has been closed. A planner can reopen it."
    team.close(101, false)
    team.start(6)
    expect team.washer.send(call) fails e
      and e.message
        == "Nothing was saved, since batch 6 has changed. Batch 6 is in the machine. wes started it."
    team.put_back(6)
    expect team.washer.send(call).first == 11
  })
}

test "200 batches can be combined, and no more" {
  play(() => {
    team = crew_with(order_for("Harbor", 1, 200, batch_size: 1))
    team.planner.send(receiving(101, 1, batch_size: 1))
    expect team.washer.send(team.combining(numbers_in(1, 201))) fails e
      and e.message == wrong_number
    team.combine(numbers_in(1, 200))
    expect team.on_floor() == [(202, 200), (201, 1)]
  })
}

test "a refusal names every chosen batch that has changed" {
  play(() => {
    team = crew_with(order_for("Harbor", 90, 160))
    call = team.combining([1, 2, 3])
    team.recount(3, 40, 0)
    expect team.washer.send(call) fails e
      and e.message == "Nothing was saved, since batch 3 has changed. There's no such batch now."
    team.recount(1, 60, 61)
    expect team.washer.send(call) fails e
      and e.message == "Nothing was saved, since batches 1 and 3 have changed."
    expect team.on_floor() == [(1, 61), (2, 60)]
  })
}

test "a replaced batch can't be started, recounted or regrouped, and says where its pairs went" {
  play(() => {
    team = crew_with(order_for("Harbor", 90, 100))
    team.combine([1, 2])
    news = "wes has put the pairs of batch 1 into batch 3."
    expect team.washer.send(starting(1)) fails e and e.message == news
    for count in [0, 59, 60] {
      expect team.planner.send(recounting(1, 60, count)) fails e and e.message == news
    }

    expect team.washer.send(team.combining([1, 3])) fails e and e.message.ends_with(news)
    expect team.washer.send(team.splitting(1, 30)) fails e and e.message.ends_with(news)
    expect team.on_floor() == [(3, 100)]
  })
}

test "a batch is split at any size from 1 to one fewer than it holds" {
  play(() => {
    team = mixed_floor()
    at_zero = `{"choice":{"number":5,"pairs":20},"batch_size":0}`
    expect team.washer.post("/_calls/floor/split_batch", at_zero).contains("from 1 to 1,000,000")
    for size in [20, 21] {
      expect team.washer.send(team.splitting(5, size)) fails e
        and e.message == "Enter fewer pairs than the batch holds."
    }

    expect team.washer.send(team.splitting(5, 19)) == Regrouping { from: [5], first: 11, last: 12 }
    team.split(7, 1)
    expect team.on_floor()
      == [(13, 1), (14, 1), (15, 1), (16, 1), (11, 19), (12, 1), (6, 8), (8, 10), (10, 10)]
  })
}

test "a split makes 200 batches, and no more" {
  play(() => {
    team = crew_with(order_for("Harbor", 1, 401, batch_size: 201))
    expect team.washer.send(team.splitting(1, 1)) fails e
      and e.message == "That would make 201 batches, and the most at once is 200."
    expect team.washer.send(team.splitting(2, 1)) == Regrouping { from: [2], first: 3, last: 202 }
  })
}

test "batches that are split before their first wash can be recounted" {
  play(() => {
    team = crew_with(order_for("Harbor", 240, 250, batch_size: 250))
    expect team.washer.send(team.splitting(1, 1)) fails e
      and e.message == "That would make 250 batches, and the most at once is 200."
    team.split(1, 120)
    expect team.on_floor() == [(2, 120), (3, 120), (4, 10)]
    expect whole_order(team.washer, 101).summary.tally == Tally { received: 250, unfinished: 250 }
    expect team.planner.send(recounting(1, 250, 249)) fails e
      and e.message == "pia has put the pairs of batch 1 into batches 2 to 4."
    team.recount(2, 120, 118)
    team.recount(4, 10, 0)
    tally = whole_order(team.washer, 101).summary.tally
    expect tally == Tally { received: 238, unfinished: 238 } and tally.spare(240) == -2
  })
}

test "pairs keep their wash count through combining and splitting" {
  play(() => {
    team = three_rewashes()
    team.combine([4, 5, 6])
    team.wash_and_divide(7, 33, 5, 2, note: "Still dark")
    order = whole_order(team.washer, 101).summary
    expect order.tally == Tally { received: 300, passed: 290, spoiled: 5, unfinished: 5 }
    expect order.tally.standing(280) == :filled

    team.split(8, 3)
    expect team.on_floor() == [(9, 3), (10, 2)]
    for (batch, pairs) in team.on_floor() {
      expect shown_batch(team.washer, batch).wash == 3
      team.wash(batch)
      expect team.inspector.send(dividing(batch, pairs - 1, 1, 0)) fails e
        and e.message.starts_with("This fabric can't bear another wash.")
    }

    expect team.set_wash_limit(2) fails e
      and e.message.starts_with("Some pairs have already been sent to wash 3")
  })
}

type Rival = start | combine | split

test "of a combining and another press for one of its batches, just one is saved" {
  play(() => {
    (team, (will, _)) = (three_rewashes(), invited("will", :washer))
    rival = each(Rival.all)
    presses = [
      team.washer.new_call(team.combining([4, 5])),
      match rival {
        :start => will.new_call(starting(5))
        :combine => will.new_call(team.combining([5, 6]))
        :split => will.new_call(team.splitting(5, 15))
      },
    ]
    if_rival_wins: List<(Int, Int)> = match rival {
      :start => [(4, 12), (5, 20), (6, 8)]
      :combine => [(4, 12), (7, 28)]
      :split => [(4, 12), (7, 15), (8, 5), (6, 8)]
    }

    sent_first = each(0, 1)
    simulate(only: [], () => {
      replies = tasks.map_index(2, i => presses[(i + sent_first) % 2].send())
      (own, other) = (replies[sent_first], replies[1 - sent_first])
      if own.status() == 200 {
        expect other.status() == 400 and other.contains("the pairs of batch 5 into batch 7.")
        expect team.on_floor() == [(7, 32), (6, 8)]
      } else {
        expect other.status() == 200 and own.contains("since batch 5 has changed.")
        expect team.on_floor() == if_rival_wins
        expect (shown_batch(will, 5).progress is :washing(_)) == (rival == :start)
      }
    })
  })
}

test "a split is saved once, even if the server crashes or its disk fails" {
  play(() => {
    team = three_rewashes()
    (same_call, splitting) =
      (team.washer.with_header("idempotency-key", "split"), team.splitting(5, 8))
    _ = simulate(() => same_call.post_call(splitting))
    expect same_call.send(splitting) == Regrouping { from: [5], first: 7, last: 9 }
    expect team.on_floor() == [(4, 12), (7, 8), (8, 8), (9, 4), (6, 8)]
    expect whole_order(team.washer, 101).history.size == 2
    for (batch, pairs) in team.on_floor() {
      expect team.planner.send(recounting(batch, pairs, 5)) fails e
        and e.message.starts_with("A rewash can't be recounted.")
    }
  })
}
