// Starting, putting back and finishing a wash. late_presses.tests and repeated_presses.tests have
// the presses that come at a bad moment.
import test_tabs { css }
import server/scenarios { becomes_true, wait }
import ../share/tally { Tally }
import ./floor
import ./main { play }
import ./orders
import ./people { invited }
import ./support/crew {
  crew, crew_with, dividing, finishing, order_for, putting_back, seen_wash, shown_batch, starting,
}
import ./support/laundries { one_in_a_machine, roomy_and_harbor }
import ./support/screens { batches_in }

with scenarios, test_tabs

test "a batch is started and then finished, and a washer who's behind is told where it is" {
  play(() => {
    (team, (will, _)) = (crew(), invited("will", :washer))
    team.enter(order_for("Harbor", 90, 100))
    expect will.send(finishing(will, 1)) fails e
      and e.message == "Batch 1 is still waiting to be washed."
    team.start(1)
    expect will.send(starting(1)) fails e
      and e.message == "Batch 1 is in the machine. wes started it."
    late_finish = finishing(team.washer, 1)
    will.send(finishing(will, 1))
    expect team.washer.send(late_finish) fails e
      and e.message == "will has already finished washing batch 1."
    expect will.send(putting_back(will, 1)) fails e
      and e.message == "will has already finished washing batch 1."
    expect will.send(starting(3)) fails e and e.message == "There's no batch 3."
  })
}

test "only a washer can start, put back or finish a wash" {
  play(() => {
    team = crew_with(order_for("Harbor", 90, 100))
    team.start(1)
    seen = seen_wash(team.washer, 1)
    for other in [copy team.planner, copy team.inspector] {
      for call in [starting(2), Server.floor.put_back(seen), Server.floor.finish_wash(seen)] {
        expect other.send(call) fails e and e.message == "Only a washer can start or finish a wash."
      }
    }
  })
}

test "a pair can be started, put back, finished and divided on each of twenty washes" {
  play(() => {
    team = crew_with(order_for("Harbor", 1, 1, wash_limit: 20))
    for batch in 1..=20 {
      expect shown_batch(team.washer, batch).wash == batch
      team.start(batch)
      team.put_back(batch)
      team.wash(batch)
      passed = if batch == 20 { 1 } else { 0 }
      team.inspector.send(dividing(batch, passed, 1 - passed, 0, is_confirmed: false))
    }

    tally = team.washer.send(Server.orders.board())[0].tally
    expect tally == Tally { received: 1, passed: 1 } and tally.standing(1) == :filled
  })
}

test "a washer moves a batch along, while an inspector watches and has no washer's buttons" {
  play(() => {
    team = roomy_and_harbor()
    (washer, inspector) = (team.washer.open_tab("/floor"), team.inspector.open_tab("/floor"))
    washer.click("Start batch 7")
    wait(1s)
    washer.click("Put back batch 7")
    expect batches_in(washer, "washing").is_empty()
    wait(1s)
    washer.click("Start batch 7")
    expect becomes_true(2s, () => batches_in(inspector, "washing") == ["Batch 7 40 pairs"])
    expect inspector.count(css(".batch button")) == 0

    wait(1s)
    washer.click("Finish batch 7")
    expect becomes_true(2s, () => batches_in(inspector, "washed") == ["Batch 7 40 pairs"])
    expect inspector.has_text(css(".lane-washed"), "Washed by wes")
  })
}

test "with a limit of one wash, each screen treats the first as the last" {
  play(() => {
    team = one_in_a_machine(wash_limit: 1)
    machines = team.washer.open_tab("/floor")
    expect not machines.is_visible("Run again")
    machines.click("Finish batch 1")

    bench = team.inspector.open_tab("/batches/1")
    expect bench.is_visible("Passed") and not bench.is_visible("Wash again")

    office = team.planner.open_tab("/orders/101")
    expect office.texts(css(".alert"))
      == ["200 pairs are on the last wash. At least 180 must pass, or the order will be short."]
    expect office.texts(css(".round-name b")) == ["Wash 1 (last)"]
    expect office.texts(css(".round .key")) == ["0 passed", "0 spoiled", "200 unfinished"]
  })
}
