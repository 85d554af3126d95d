// What the scenes share.
import time
import ../share/terms { Terms }

pub fn terms_for(customer: Str, required: Int, wash_limit: Int = 2, due: Str = "") -> Terms {
  Terms { customer, style: "Slim stonewash", required, wash_limit, due: time.Date.parse(due) }
}
