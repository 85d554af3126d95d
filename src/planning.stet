// The changes that a planner makes.
part of state

// Orders are numbered from here, so that their numbers don't look like counts of pairs.
const first_order_number = 101

// Returns the new order's number.
pub fn State.enter_order(edit self, tx: Tx, take terms: Terms, received: Pairs) -> Int {
  permit(tx, :plan)
  number = first_order_number + @orders.size()
  @orders.insert(number, Order { terms, tally: Tally { received, unfinished: received } })
  number
}
