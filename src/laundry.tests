// What the scenes share.
import calls { Edit, ExportCall, Seen }
import time
import server/scenarios { TestClient, wait }
import ../share/delivery { Delivery }
import ../share/regrouping { Chosen, Regrouping }
import ../share/split { Split }
import ../share/tally { Count }
import ../share/terms { Terms }
import ./floor { Wash }
import ./orders { NewOrder, WholeOrder }
import ./people { invited }
import ./shown { ShownBatch }

// How the message about a wrong total goes on, on a first wash.
pub const ask_for_recount = " If the batch was miscounted, ask a planner to recount it."

pub data Crew { planner: TestClient, washer: TestClient, inspector: TestClient }

pub fn crew() -> Crew {
  Crew {
    planner: invited("pia", :planner).0,
    washer: invited("wes", :washer).0,
    inspector: invited("ida", :inspector).0,
  }
}

pub fn shown_batch(viewer: TestClient, number: Int) -> ShownBatch {
  viewer.send(Server.floor.one(number)).batch
}

pub fn whole_order(viewer: TestClient, number: Int) -> WholeOrder {
  viewer.send(Server.orders.one(number))
}

pub fn Crew.close(self, order: Int, is_closed: Bool) {
  seen = Seen.of(whole_order(@planner, order).summary)
  @planner.send(Server.orders.set_closed(seen, is_closed))
}

pub fn recounting(batch: Int, was: Count, now: Count) -> ExportCall<Count> {
  Server.orders.recount(batch, Edit.of(was, now))
}

pub fn seen_wash(viewer: TestClient, batch: Int) -> Seen<Wash> {
  ShownBatch { progress, times_run_again, .. } = shown_batch(viewer, batch)
  started_at: Moment? = if progress is :washing(start) { start.at } else { none }
  Seen.of(Wash { batch, started_at, times_run_again })
}

// Starts a batch that has never been run again.
pub fn starting(batch: Int) -> ExportCall<()> {
  Server.floor.start_wash(Seen.of(Wash { batch, started_at: none }))
}

// Finishes a batch's wash as `viewer` sees it now.
pub fn finishing(viewer: TestClient, batch: Int) -> ExportCall<()> {
  Server.floor.finish_wash(seen_wash(viewer, batch))
}

pub fn running_again(viewer: TestClient, batch: Int) -> ExportCall<()> {
  Server.floor.run_again(seen_wash(viewer, batch))
}

// Starts a batch, runs it again and puts it back, which leaves it waiting one wash further on.
pub fn Crew.run_again_and_put_back(self, batch: Int) {
  @washer.send(Server.floor.start_wash(seen_wash(@washer, batch)))
  @washer.send(running_again(@washer, batch))
  @washer.send(Server.floor.put_back(seen_wash(@washer, batch)))
}

pub fn Crew.wash(self, batch: Int) {
  @washer.send(Server.floor.start_wash(seen_wash(@washer, batch)))
  @washer.send(finishing(@washer, batch))
}

pub fn dividing(
  batch: Int,
  passed: Int,
  rewashed: Int,
  spoiled: Int,
  note: Str = "",
  is_confirmed: Bool = true,
) -> ExportCall<()> {
  Server.floor.divide(batch, Split { passed, rewashed, spoiled }, note, is_confirmed)
}

pub fn Crew.wash_and_divide(
  self,
  batch: Int,
  passed: Int,
  rewashed: Int,
  spoiled: Int,
  note: Str = "",
) {
  @wash(batch)
  @inspector.send(dividing(batch, passed, rewashed, spoiled, note))
}

// Combines batches at the sizes that they have now.
pub fn Crew.combining(self, batches: [Int]) -> ExportCall<Regrouping> {
  Server.floor.combine(batches.map(number => @chosen(number)))
}

pub fn Crew.splitting(self, batch: Int, batch_size: Int) -> ExportCall<Regrouping> {
  Server.floor.split_batch(@chosen(batch), batch_size)
}

fn Crew.chosen(self, number: Int) -> Chosen {
  Chosen { number, pairs: shown_batch(@washer, number).pairs }
}

pub fn Crew.combine(self, batches: [Int]) { _ = @washer.send(@combining(batches)) }

pub fn Crew.split(self, batch: Int, batch_size: Int) {
  _ = @planner.send(@splitting(batch, batch_size))
}

// The number and the pairs of each batch on the floor, from the top.
pub fn Crew.on_floor(self) -> List<(Int, Int)> {
  work = @washer.send(Server.floor.work())
  work.flat_map(load => load.batches.map(batch => (batch.number, Int(batch.pairs))))
}

// Order 101 has 257 passed, 3 spoiled and 17 to spare. Batches 1 to 3 were divided half an hour
// apart, and sent back 12, 20 and 8 pairs as batches 4 to 6.
pub fn three_rewashes() -> Crew {
  team = crew()
  order = order_for("Harbor", 280, 300, batch_size: 100, wash_limit: 3)
  _ = team.planner.send(Server.orders.enter(order))
  team.wash_and_divide(1, 86, 12, 2, note: "Too dark")
  wait(30m)
  team.wash_and_divide(2, 79, 20, 1, note: "Streaks")
  wait(30m)
  team.wash_and_divide(3, 92, 8, 0)
  team
}

// Order 101 has 20 to spare. Batch 1 is in a machine and batch 2 is waiting, each with 100 pairs.
pub fn one_in_a_machine(wash_limit: Int = 5) -> Crew {
  team = crew()
  order = order_for("Harbor", 180, 200, batch_size: 100, wash_limit: wash_limit)
  _ = team.planner.send(Server.orders.enter(order))
  team.washer.send(starting(1))
  team
}

pub fn order_for(
  customer: Str,
  required: Int,
  received: Int,
  batch_size: Int = 60,
  wash_limit: Int = 2,
  due: Str = "",
) -> NewOrder {
  NewOrder {
    terms: Terms {
      customer,
      style: "Slim stonewash",
      required,
      wash_limit,
      due: time.Date.parse(due),
    },
    delivery: Delivery { pairs: received, batch_size },
  }
}
