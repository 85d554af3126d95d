// What the scenes share.
import time
import ../share/delivery { Delivery }
import ../share/terms { Terms }
import ./orders { NewOrder }

pub fn order_for(
  customer: Str,
  required: Int,
  received: Int,
  batch_size: Int = 60,
  wash_limit: Int = 2,
  due: Str = "",
) -> NewOrder {
  NewOrder {
    terms: Terms {
      customer,
      style: "Slim stonewash",
      required,
      wash_limit,
      due: time.Date.parse(due),
    },
    delivery: Delivery { pairs: received, batch_size },
  }
}
