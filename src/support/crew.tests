// The people in a scene, and what they ask of the server. A function such as `finishing` only makes
// a call, for anyone to send at any time. A method such as `Crew.finish` has it done now.
import calls { Edit, ExportCall, Seen }
import time
import server/scenarios { TestClient }
import ../../share/counts { Counts }
import ../../share/delivery { Delivery }
import ../../share/regrouping { Chosen, Regrouping }
import ../../share/shown_batch { ShownBatch }
import ../../share/tally { Count }
import ../../share/terms { Terms }
import ../floor { Wash }
import ../orders { NewOrder, WholeOrder }
import ../people { invited }

pub data Crew { planner: TestClient, washer: TestClient, inspector: TestClient }

pub fn crew() -> Crew {
  Crew {
    planner: invited("pia", :planner).0,
    washer: invited("wes", :washer).0,
    inspector: invited("ida", :inspector).0,
  }
}

pub fn crew_with(order: NewOrder) -> Crew {
  team = crew()
  team.enter(order)
  team
}

// ## What the server shows

pub fn shown_batch(viewer: TestClient, number: Int) -> ShownBatch {
  viewer.send(Server.floor.one(number)).batch
}

pub fn whole_order(viewer: TestClient, number: Int) -> WholeOrder {
  viewer.send(Server.orders.one(number))
}

// Those of order 101.
pub fn Crew.terms(self) -> Terms { whole_order(@planner, 101).summary.terms }

// The number and the pairs of each batch on the floor, from the top.
pub fn Crew.on_floor(self) -> List<(Int, Int)> {
  work = @washer.send(Server.floor.work())
  work.flat_map(load => load.batches.map(batch => (batch.number, Int(batch.pairs))))
}

// ## Planning

pub fn order_for(
  customer: Str,
  required: Int,
  received: Int,
  batch_size: Int = 60,
  wash_limit: Int = 2,
  due: Str = "",
) -> NewOrder {
  NewOrder {
    terms: Terms {
      customer,
      style: "Slim stonewash",
      required,
      wash_limit,
      due: time.Date.parse(due),
    },
    delivery: Delivery { pairs: received, batch_size },
  }
}

pub fn Crew.enter(self, order: NewOrder) { _ = @planner.send(Server.orders.enter(order)) }

pub fn receiving(order: Int, pairs: Int, batch_size: Int = 60) -> ExportCall<()> {
  Server.orders.receive(order, Delivery { pairs, batch_size })
}

pub fn requiring(order: Int, was: Terms, required: Int) -> ExportCall<Terms> {
  Server.orders.revise(order, Edit.of(was, Terms { ..was, required }))
}

// Changes order 101's wash limit, from the terms that it has now.
pub fn Crew.changing_limit(self, wash_limit: Int) -> ExportCall<Terms> {
  was = @terms()
  Server.orders.revise(101, Edit.of(was, Terms { ..was, wash_limit }))
}

pub fn Crew.set_wash_limit(self, limit: Int) { _ = @planner.send(@changing_limit(limit)) }

pub fn recounting(batch: Int, was: Count, now: Count) -> ExportCall<Count> {
  Server.orders.recount(batch, Edit.of(was, now))
}

pub fn Crew.recount(self, batch: Int, was: Count, now: Count) {
  _ = @planner.send(recounting(batch, was, now))
}

// Closes or reopens an order as it is now.
pub fn Crew.closing(self, order: Int, is_closed: Bool) -> ExportCall<()> {
  Server.orders.set_closed(Seen.of(whole_order(@planner, order).summary), is_closed)
}

pub fn Crew.close(self, order: Int, is_closed: Bool) { @planner.send(@closing(order, is_closed)) }

// ## Washing

pub fn seen_wash(viewer: TestClient, batch: Int) -> Seen<Wash> {
  ShownBatch { progress, times_run_again, .. } = shown_batch(viewer, batch)
  started_at: Moment? = if progress is :washing(start) { start.at } else { none }
  Seen.of(Wash { batch, started_at, times_run_again })
}

// Starts a batch that has never been run again.
pub fn starting(batch: Int) -> ExportCall<()> {
  Server.floor.start_wash(Seen.of(Wash { batch, started_at: none }))
}

// This and the next two are for the wash that `viewer` sees now.
pub fn finishing(viewer: TestClient, batch: Int) -> ExportCall<()> {
  Server.floor.finish_wash(seen_wash(viewer, batch))
}

pub fn putting_back(viewer: TestClient, batch: Int) -> ExportCall<()> {
  Server.floor.put_back(seen_wash(viewer, batch))
}

pub fn running_again(viewer: TestClient, batch: Int) -> ExportCall<()> {
  Server.floor.run_again(seen_wash(viewer, batch))
}

pub fn Crew.start(self, batch: Int) {
  @washer.send(Server.floor.start_wash(seen_wash(@washer, batch)))
}

pub fn Crew.finish(self, batch: Int) { @washer.send(finishing(@washer, batch)) }

pub fn Crew.put_back(self, batch: Int) { @washer.send(putting_back(@washer, batch)) }

pub fn Crew.run_again(self, batch: Int) { @washer.send(running_again(@washer, batch)) }

pub fn Crew.wash(self, batch: Int) {
  @start(batch)
  @finish(batch)
}

// Leaves a waiting batch waiting one wash further on.
pub fn Crew.run_again_and_put_back(self, batch: Int) {
  @start(batch)
  @run_again(batch)
  @put_back(batch)
}

// ## Dividing

// How the message about a wrong total goes on, on a first wash.
pub const ask_for_recount = " If the batch was miscounted, ask a planner to recount it."

pub fn dividing(
  batch: Int,
  passed: Int,
  rewashed: Int,
  spoiled: Int,
  note: Str = "",
  is_confirmed: Bool = true,
) -> ExportCall<()> {
  Server.floor.divide(batch, Counts { passed, rewashed, spoiled }, note, is_confirmed)
}

pub fn Crew.wash_and_divide(
  self,
  batch: Int,
  passed: Int,
  rewashed: Int,
  spoiled: Int,
  note: Str = "",
) {
  @wash(batch)
  @inspector.send(dividing(batch, passed, rewashed, spoiled, note))
}

// ## Combining and splitting

// Combines batches at the sizes that they have now.
pub fn Crew.combining(self, batches: [Int]) -> ExportCall<Regrouping> {
  Server.floor.combine(batches.map(number => @chosen(number)))
}

pub fn Crew.splitting(self, batch: Int, batch_size: Int) -> ExportCall<Regrouping> {
  Server.floor.split_batch(@chosen(batch), batch_size)
}

fn Crew.chosen(self, number: Int) -> Chosen {
  Chosen { number, pairs: shown_batch(@washer, number).pairs }
}

pub fn Crew.combine(self, batches: [Int]) { _ = @washer.send(@combining(batches)) }

pub fn Crew.split(self, batch: Int, batch_size: Int) {
  _ = @planner.send(@splitting(batch, batch_size))
}
