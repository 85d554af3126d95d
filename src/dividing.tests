// Dividing a batch, on the server. divide_form.tests has the inspector's form.
import tasks
import server/scenarios { kill, start }
import ../share/tally { Tally }
import ./floor
import ./main { play }
import ./orders
import ./people { invited }
import ./support/crew {
  ask_for_recount, crew, crew_with, dividing, order_for, shown_batch, starting,
}

with scenarios

test "pairs that are sent back form a new batch, until the fabric can bear no more" {
  play(() => {
    team = crew_with(order_for("Harbor", 90, 100, wash_limit: 3))
    team.wash_and_divide(1, 45, 12, 3, note: "Too dark")
    second = shown_batch(team.washer, 3)
    expect (second.pairs, second.wash, second.parent) == (12, 2, 1)
    expect second.sent_back_for == "Too dark" and second.progress is :waiting(_)

    team.wash_and_divide(3, 7, 5, 0)
    expect shown_batch(team.washer, 4).wash == 3
    team.wash(4)
    expect team.inspector.send(dividing(4, 4, 1, 0)) fails e
      and e.message == "This fabric can't bear another wash. Each pair has to pass or be spoiled."
    team.inspector.send(dividing(4, 4, 0, 1))

    kill()
    start([])
    work = team.washer.send(Server.floor.work())
    expect work[0].order.tally == Tally { received: 100, passed: 56, spoiled: 4, unfinished: 40 }
    expect work[0].batches.map(batch => batch.number) == [2]
  })
}

test "a batch is only divided after its wash, by an inspector, and with every pair counted" {
  play(() => {
    team = crew_with(order_for("Harbor", 90, 100))
    expect team.inspector.send(dividing(1, 60, 0, 0)) fails e
      and e.message == "Batch 1 is still waiting to be washed."
    team.start(1)
    expect team.inspector.send(dividing(1, 60, 0, 0)) fails e
      and e.message == "Batch 1 is in the machine. wes started it."
    team.finish(1)
    for other in [copy team.planner, copy team.washer] {
      expect other.send(dividing(1, 60, 0, 0)) fails e
        and e.message == "Only an inspector can divide a batch."
    }

    expect team.inspector.send(dividing(1, 50, 5, 4)) fails e
      and e.message == "Those add up to 59, but the batch has 60.{ask_for_recount}"
    expect team.inspector.send(dividing(1, 50, 5, 6)) fails e
      and e.message == "Those add up to 61, but the batch has 60.{ask_for_recount}"
    negative =
      `{"number":1,"split":{"passed":61,"rewashed":0,"spoiled":-1},"note":"","is_confirmed":true}`
    expect team.inspector.post("/_calls/floor/divide", negative).contains("from 0 to 1,000,000")

    team.inspector.send(dividing(1, 60, 0, 0))
    expect team.washer.send(starting(1)) fails e and e.message == "ida has already divided batch 1."
  })
}

test "of three inspectors who submit together, exactly one divides the batch" {
  play(() => {
    team = crew()
    inspectors = ["ivy", "ian", "ike"].map(name => invited(name, :inspector).0)
    team.enter(order_for("Harbor", 50, 60))
    team.wash(1)
    simulate(only: [], () => {
      replies =
        tasks.map_index(3, i => inspectors[i].post_call(dividing(1, 49 - 2 * i, 10 + i, 1 + i)))
      expect replies.count(reply => reply.contains("has already divided batch 1.")) == 2
      winner = replies.find_where(reply => reply.status() == 200) else panic("one is saved")
      work = team.washer.send(Server.floor.work())
      expect work[0].order.tally.spoiled == 1 + winner
      expect work[0].batches.map(batch => batch.pairs) == [10 + winner]
    })
  })
}

test "of two unconfirmed divisions that would make an order short together, only one is saved" {
  play(() => {
    (team, (ivy, _)) = (crew(), invited("ivy", :inspector))
    team.enter(order_for("Harbor", 115, 120))
    for batch in [1, 2] { team.wash(batch) }
    inspectors = [copy team.inspector, ivy]
    simulate(only: [], () => {
      replies = tasks.map_index(
        2,
        i => inspectors[i].post_call(dividing(1 + i, 57, 0, 3, is_confirmed: false)),
      )
      expect replies.count(reply => reply.contains("It would make its order short")) == 1
      expect team.washer.send(Server.orders.board())[0].tally.spoiled == 3
    })
  })
}

test "a division is saved once, even if the server crashes or its disk fails" {
  play(() => {
    team = crew_with(order_for("Harbor", 50, 60))
    team.wash(1)
    same_call = team.inspector.with_header("idempotency-key", "first-division")
    _ = simulate(() => same_call.post_call(dividing(1, 48, 10, 2)))
    same_call.send(dividing(1, 48, 10, 2))
    work = team.washer.send(Server.floor.work())
    expect work[0].order.tally == Tally { received: 60, passed: 48, spoiled: 2, unfinished: 10 }
    expect work[0].batches.map(batch => (batch.number, batch.pairs)) == [(2, 10)]
  })
}
