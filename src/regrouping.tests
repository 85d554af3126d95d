// Combining and splitting, by the exports.
import server/scenarios
import ../share/delivery { Delivery }
import ../share/regrouping { numbers_in, Regrouping }
import ./account { signed_in }
import ./floor
import ./laundry { Crew, crew, order_for, recounting, seen_wash, shown_batch, three_rewashes }
import ./main { play }
import ./orders

with scenarios

const wrong_role = "Only a washer or a planner can combine or split batches."
const wrong_number = "Choose from 2 to 200 different batches."

test "a washer, a planner or a manager combines batches into one that keeps their place" {
  play(() => {
    team = three_rewashes()
    who = each(copy team.washer, copy team.planner, signed_in("manager"))
    expect who.send(team.combining([5, 4])) == Regrouping { from: [5, 4], first: 7, last: 7 }
    expect team.on_floor() == [(7, 32), (6, 8)]
    made = shown_batch(who, 7)
    expect made.wash == 2 and made.progress == :waiting(shown_batch(who, 4).queued_at)
  })
}

// Batches 5 and 6 are on wash 2, 7 is on wash 3 and 8 on its first. 10 is order 102's, on wash 2.
fn mixed_floor() -> Crew {
  team = three_rewashes()
  team.wash_and_divide(4, 8, 4, 0)
  team.planner.send(Server.orders.receive(101, Delivery { pairs: 10, batch_size: 10 }))
  _ = team.planner.send(Server.orders.enter(order_for("Juno", 10, 60)))
  team.wash_and_divide(9, 50, 10, 0)
  team
}

test "only different batches of one order and one wash are combined" {
  play(() => {
    team = mixed_floor()
    before = team.on_floor()
    for other in [7, 8] {
      expect team.washer.send(team.combining([5, other])) fails e
        and e.message == "Batches on different washes can't be combined."
    }

    expect team.washer.send(team.combining([5, 10])) fails e
      and e.message == "Batches of different orders can't be combined."
    choices: List<List<Int>> = [[5, 5], [5, 6, 5], [5], []]
    for batches in choices {
      expect team.washer.send(team.combining(batches)) fails e and e.message == wrong_number
    }

    expect team.on_floor() == before
  })
}

test "batches aren't regrouped by an inspector, in a closed order or from a machine" {
  play(() => {
    team = mixed_floor()
    call = team.combining([5, 6])
    expect team.inspector.send(call) fails e and e.message == wrong_role
    team.close(101, true)
    expect team.washer.send(call) fails e
      and e.message == "Order 101 has been closed. A planner can reopen it."
    team.close(101, false)
    team.washer.send(Server.floor.start_wash(6))
    expect team.washer.send(call) fails e
      and e.message
        == "Nothing was saved, since batch 6 has changed. Batch 6 is in the machine. wes started it."
    team.washer.send(Server.floor.put_back(seen_wash(team.washer, 6)))
    expect team.washer.send(call).first == 11
  })
}

test "200 batches can be combined, and no more" {
  play(() => {
    team = crew()
    _ = team.planner.send(Server.orders.enter(order_for("Harbor", 1, 200, batch_size: 1)))
    team.planner.send(Server.orders.receive(101, Delivery { pairs: 1, batch_size: 1 }))
    expect team.washer.send(team.combining(numbers_in(1, 201))) fails e
      and e.message == wrong_number
    team.combine(numbers_in(1, 200))
    expect team.on_floor() == [(202, 200), (201, 1)]
  })
}

test "a refusal names every chosen batch that has changed" {
  play(() => {
    team = crew()
    _ = team.planner.send(Server.orders.enter(order_for("Harbor", 90, 160)))
    call = team.combining([1, 2, 3])
    _ = team.planner.send(recounting(3, 40, 0))
    expect team.washer.send(call) fails e
      and e.message == "Nothing was saved, since batch 3 has changed. There's no such batch now."
    _ = team.planner.send(recounting(1, 60, 61))
    expect team.washer.send(call) fails e
      and e.message == "Nothing was saved, since batches 1 and 3 have changed."
    expect team.on_floor() == [(1, 61), (2, 60)]
  })
}

test "a replaced batch can't be started, recounted or regrouped, and says where its pairs went" {
  play(() => {
    team = crew()
    _ = team.planner.send(Server.orders.enter(order_for("Harbor", 90, 100)))
    team.combine([1, 2])
    news = "wes has put the pairs of batch 1 into batch 3."
    expect team.washer.send(Server.floor.start_wash(1)) fails e and e.message == news
    for count in [0, 59, 60] {
      expect team.planner.send(recounting(1, 60, count)) fails e and e.message == news
    }

    expect team.washer.send(team.combining([1, 3])) fails e and e.message.ends_with(news)
    expect team.on_floor() == [(3, 100)]
  })
}
