import server/scenarios
import ./laundry { crew, order_for, shown_batch }
import ./main { play }
import ./people { invited }

with scenarios

test "a batch is started and then finished, and a washer who's behind is told where it is" {
  play(() => {
    (team, (will, _)) = (crew(), invited("will", :washer))
    _ = team.planner.send(Server.orders.enter(order_for("Harbor", 90, 100)))
    expect will.send(Server.floor.finish_wash(1)) fails e
      and e.message == "Batch 1 is still waiting to be washed."
    team.washer.send(Server.floor.start_wash(1))
    expect will.send(Server.floor.start_wash(1)) fails e
      and e.message == "Batch 1 is in the machine. wes started it."
    will.send(Server.floor.finish_wash(1))
    expect team.washer.send(Server.floor.finish_wash(1)) fails e
      and e.message == "will has already finished washing batch 1."
    expect will.send(Server.floor.put_back(Seen.of(shown_batch(will, 1)))) fails e
      and e.message == "will has already finished washing batch 1."
    expect will.send(Server.floor.start_wash(3)) fails e and e.message == "There's no batch 3."
  })
}

test "putting a batch back doesn't undo someone's newer start" {
  play(() => {
    (team, (will, _)) = (crew(), invited("will", :washer))
    _ = team.planner.send(Server.orders.enter(order_for("Harbor", 90, 100)))
    team.washer.send(Server.floor.start_wash(1))
    putting_back = Server.floor.put_back(Seen.of(shown_batch(will, 1)))
    team.washer.send(putting_back)
    will.send(Server.floor.start_wash(1))
    expect team.washer.send(putting_back) fails e and e.code == "changed_elsewhere"
    expect shown_batch(will, 1).progress is :washing(started) and started.name == "will"
  })
}

test "only a washer can start, put back or finish a wash" {
  play(() => {
    team = crew()
    _ = team.planner.send(Server.orders.enter(order_for("Harbor", 90, 100)))
    team.washer.send(Server.floor.start_wash(1))
    seen = Seen.of(shown_batch(team.washer, 1))
    for other in [copy team.planner, copy team.inspector] {
      for call in [
        Server.floor.start_wash(2),
        Server.floor.put_back(seen),
        Server.floor.finish_wash(1),
      ] {
        expect other.send(call) fails e and e.message == "Only a washer can start or finish a wash."
      }
    }
  })
}
