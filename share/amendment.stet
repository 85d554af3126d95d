// A line of an order's history: a planner's change, or anyone's combining or split.
import ./regrouping { Regrouping }
import ./tally { Count }
import ./terms { Pairs, Terms }

pub type Amendment =
  | entered(pairs: Pairs)
  | received(pairs: Pairs)
  | revised(was: Terms, now: Terms)
  | recounted(batch: Int, was: Pairs, now: Count)
  | closed
  | reopened
  | regrouped(Regrouping)
