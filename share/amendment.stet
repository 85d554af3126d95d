// A change that a planner has made to an order, as its history keeps it.
import ./tally { Count }
import ./terms { Pairs, Terms }

pub type Amendment =
  | entered(pairs: Pairs)
  | received(pairs: Pairs)
  | revised(was: Terms, now: Terms)
  | recounted(batch: Int, was: Pairs, now: Count)
  | closed
  | reopened
