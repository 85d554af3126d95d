// What the scenes share.
import calls { Edit, ExportCall, Seen }
import time
import server/scenarios { TestClient }
import ../share/delivery { Delivery }
import ../share/split { Split }
import ../share/tally { Count }
import ../share/terms { Terms }
import ./floor { Wash }
import ./orders { NewOrder, WholeOrder }
import ./people { invited }
import ./shown { ShownBatch }

// How the message about a wrong total goes on, on a first wash.
pub const ask_for_recount = " If the batch was miscounted, ask a planner to recount it."

pub data Crew { planner: TestClient, washer: TestClient, inspector: TestClient }

pub fn crew() -> Crew {
  Crew {
    planner: invited("pia", :planner).0,
    washer: invited("wes", :washer).0,
    inspector: invited("ida", :inspector).0,
  }
}

pub fn shown_batch(viewer: TestClient, number: Int) -> ShownBatch {
  viewer.send(Server.floor.one(number)).batch
}

pub fn whole_order(viewer: TestClient, number: Int) -> WholeOrder {
  viewer.send(Server.orders.one(number))
}

pub fn Crew.close(self, order: Int, is_closed: Bool) {
  seen = Seen.of(whole_order(@planner, order).summary)
  @planner.send(Server.orders.set_closed(seen, is_closed))
}

pub fn recounting(batch: Int, was: Count, now: Count) -> ExportCall<Count> {
  Server.orders.recount(batch, Edit.of(was, now))
}

pub fn seen_wash(viewer: TestClient, batch: Int) -> Seen<Wash> {
  progress = shown_batch(viewer, batch).progress
  Seen.of(Wash { batch, started_at: if progress is :washing(start) { start.at } else { none } })
}

// Finishes a batch's wash as `viewer` sees it now.
pub fn finishing(viewer: TestClient, batch: Int) -> ExportCall<()> {
  Server.floor.finish_wash(seen_wash(viewer, batch))
}

pub fn Crew.wash(self, batch: Int) {
  @washer.send(Server.floor.start_wash(batch))
  @washer.send(finishing(@washer, batch))
}

pub fn dividing(
  batch: Int,
  passed: Int,
  rewashed: Int,
  spoiled: Int,
  note: Str = "",
  is_confirmed: Bool = true,
) -> ExportCall<()> {
  Server.floor.divide(batch, Split { passed, rewashed, spoiled }, note, is_confirmed)
}

pub fn Crew.wash_and_divide(
  self,
  batch: Int,
  passed: Int,
  rewashed: Int,
  spoiled: Int,
  note: Str = "",
) {
  @wash(batch)
  @inspector.send(dividing(batch, passed, rewashed, spoiled, note))
}

pub fn order_for(
  customer: Str,
  required: Int,
  received: Int,
  batch_size: Int = 60,
  wash_limit: Int = 2,
  due: Str = "",
) -> NewOrder {
  NewOrder {
    terms: Terms {
      customer,
      style: "Slim stonewash",
      required,
      wash_limit,
      due: time.Date.parse(due),
    },
    delivery: Delivery { pairs: received, batch_size },
  }
}
