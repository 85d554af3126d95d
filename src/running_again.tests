// Running a batch again, as the server sees it.
import tasks
import server/scenarios { kill, start, wait }
import ../share/tally { Tally }
import ./account { signed_in }
import ./main { play }
import ./people { invited }
import ./support/crew { finishing, recounting, running_again, shown_batch, whole_order }
import ./support/laundries { one_in_a_machine, three_rewashes }

with scenarios

test "a batch that's run again begins its next wash, and its order stays as it was" {
  play(() => {
    (team, (will, _)) = (one_in_a_machine(), invited("will", :washer))
    before = whole_order(will, 101)
    wait(40m)
    will.send(running_again(will, 1))
    kill()
    start([])
    after = whole_order(will, 101)
    expect after.summary == before.summary and after.history == before.history
    expect after.batches is [first, second]
      and second == before.batches[1]
      and (first.number, first.pairs, first.wash) == (1, 100, 2)
      and first.progress is :washing(started)
      and started.name == "will"
      and started.at - before.batches[0].queued_at >= 40m
  })
}

test "only a washer or a manager runs a batch again, in a machine and of an open order" {
  play(() => {
    team = one_in_a_machine()
    press = running_again(team.washer, 1)
    for other in [copy team.inspector, copy team.planner] {
      expect other.send(press) fails e and e.message == "Only a washer can start or finish a wash."
    }

    team.close(101, true)
    expect team.washer.send(press) fails e
      and e.message == "Order 101 has been closed. A planner can reopen it."
    team.close(101, false)
    expect team.washer.send(running_again(team.washer, 2)) fails e
      and e.message == "Batch 2 is still waiting to be washed."
    expect shown_batch(team.washer, 1).wash == 1

    signed_in("manager").send(press)
    late_press = running_again(team.washer, 1)
    team.finish(1)
    expect team.washer.send(late_press) fails e
      and e.message == "wes has already finished washing batch 1."
    expect shown_batch(team.washer, 1).wash == 2
  })
}

test "a batch isn't run again beyond its wash limit, and the limit can't then go below it" {
  play(() => {
    team = one_in_a_machine()
    press = running_again(team.washer, 1)
    team.set_wash_limit(1)
    expect team.washer.send(press) fails e
      and e.message == "Batch 1 is already on wash 1, and its fabric can't bear another."
    team.set_wash_limit(2)
    team.washer.send(press)
    expect team.washer.send(running_again(team.washer, 1)) fails e
      and e.message == "Batch 1 is already on wash 2, and its fabric can't bear another."
    team.put_back(1)
    expect team.set_wash_limit(1) fails e and e.message.contains("already been sent to wash 2")
  })
}

test "of two washers who run a batch again and one who finishes it together, one is accepted" {
  play(() => {
    team = one_in_a_machine()
    washers = ["will", "wyn", "walt"].map(name => invited(name, :washer).0)
    presses = [
      running_again(team.washer, 1),
      running_again(team.washer, 1),
      finishing(team.washer, 1),
    ]
    simulate(only: [], () => {
      statuses = tasks.map_index(3, i => washers[i].post_call(presses[i]).status())
      expect statuses.count(status => status == 200) == 1
      batch = shown_batch(team.washer, 1)
      if statuses[2] == 200 {
        expect batch.wash == 1 and batch.progress is :washed(_)
      } else {
        expect batch.wash == 2 and batch.progress is :washing(_)
      }
    })
  })
}

test "a press adds one wash, even if the server crashes or its disk fails" {
  play(() => {
    team = one_in_a_machine()
    press = running_again(team.washer, 1)
    same_call = team.washer.with_header("idempotency-key", "first-press")
    _ = simulate(() => same_call.post_call(press))
    same_call.send(press)
    expect shown_batch(team.washer, 1).wash == 2
  })
}

test "put back, it's a rewash that can't be recounted, and can be combined with another" {
  play(() => {
    team = one_in_a_machine()
    team.run_again(1)
    team.put_back(1)
    waiting = shown_batch(team.washer, 1)
    expect waiting.wash == 2 and waiting.progress is :waiting(_)
    expect team.planner.send(recounting(1, 100, each(0, 99))) fails e
      and e.message.starts_with("A rewash can't be recounted.")

    team.wash_and_divide(2, 88, 12, 0)
    team.combine([1, 3])
    expect team.on_floor() == [(4, 112)] and shown_batch(team.washer, 4).wash == 2
    expect whole_order(team.washer, 101).summary.tally
      == Tally { received: 200, passed: 88, unfinished: 112 }
  })
}

test "a rewash that's run again keeps its notes, and queues from then" {
  play(() => {
    team = three_rewashes()
    team.combine([5, 6])
    for batch in [7, 4] {
      wait(1m)
      team.run_again_and_put_back(batch)
    }

    expect team.on_floor() == [(7, 28), (4, 12)]
    (combined, sent_back) = (shown_batch(team.washer, 7), shown_batch(team.washer, 4))
    expect (sent_back.wash, sent_back.parent, sent_back.sent_back_for) == (3, 1, "Too dark")
    expect combined.wash == 3 and combined.replaces == [5, 6]
    expect combined.carried_notes.map(it => it.note) == ["Streaks"]
  })
}
