// An order as the board shows it, and the order that they come in.
import ../share/tally { Standing, Tally }
import ../share/terms { Terms }

pub data Summary {
  key number: Int,
  terms: Terms,
  tally: Tally,
  is_closed: Bool = false,
  revision: Int = 0,  // This tells an order that was closed and reopened from one that wasn't.
}

spec fn is_filled(order: Summary) -> Bool { order.tally.passed >= order.terms.required }

// How far above the number required an order would end, if all that's unfinished passed.
spec fn margin(order: Summary) -> Int {
  order.tally.passed + order.tally.unfinished - order.terms.required
}

// Whether `high` may be listed above `low`.
spec fn may_precede(high: Summary, low: Summary) -> Bool {
  if is_filled(high) != is_filled(low) { return is_filled(low) }
  if margin(high) != margin(low) { return margin(high) < margin(low) }
  match (high.terms.due, low.terms.due) {
    (some(first), some(second)) if first != second => first < second
    (some(_), none) => true
    (none, some(_)) => false
    else => high.number <= low.number
  }
}

pub spec fn is_ranked(orders: [Summary]) -> Bool {
  every low in 0..orders.size {
    every high in 0..low { may_precede(orders[high], orders[low]) }
  }
}

// A tie goes to the order that's due first, and then to the older one.
pub fn tightest_first(orders: [Summary]) -> List<Summary> {
  claim is_permutation(result, orders)
  claim is_ranked(result)

  // An order that still needs pairs is never below one that's filled, or has more to spare.
  claim every low in 0..result.size {
    every high in 0..low {
      is_filled(result[low])
        or (not is_filled(result[high]) and margin(result[high]) <= margin(result[low]))
    }
  }

  orders.sorted_by(order => {
    Terms { required, due, .. } = order.terms
    (
      order.tally.passed >= required,
      order.tally.spare(required),
      due is none,
      due?.day_number() else 0,
      order.number,
    )
  })
}
