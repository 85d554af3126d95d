// What the scenes share.
import time
import server/scenarios { TestClient }
import ../share/delivery { Delivery }
import ../share/terms { Terms }
import ./floor
import ./orders { NewOrder }
import ./people { invited }
import ./shown { ShownBatch }

pub data Crew { planner: TestClient, washer: TestClient, inspector: TestClient }

pub fn crew() -> Crew {
  Crew {
    planner: invited("pia", :planner).0,
    washer: invited("wes", :washer).0,
    inspector: invited("ida", :inspector).0,
  }
}

// A batch that's on the floor.
pub fn shown_batch(viewer: TestClient, number: Int) -> ShownBatch {
  batches = viewer.send(Server.floor.work()).flat_map(load => copy load.batches)
  copy (batches.first_where(batch => batch.number == number) else panic("it's not on the floor"))
}

pub fn order_for(
  customer: Str,
  required: Int,
  received: Int,
  batch_size: Int = 60,
  wash_limit: Int = 2,
  due: Str = "",
) -> NewOrder {
  NewOrder {
    terms: Terms {
      customer,
      style: "Slim stonewash",
      required,
      wash_limit,
      due: time.Date.parse(due),
    },
    delivery: Delivery { pairs: received, batch_size },
  }
}
