// The changes that a planner makes.
part of state

// Orders are numbered from here, so that the first ones aren't taken for batches.
const first_order_number = 101

// Returns the new order's number.
pub fn State.enter_order(edit self, tx: Tx, take terms: Terms, delivery: Delivery) -> Int {
  permit(tx, :plan)
  number = first_order_number + @orders.size()
  @orders.insert(number, Order { terms })
  @load_batches(tx, number, delivery)
  number
}

fn State.load_batches(edit self, tx: Tx, number: Int, delivery: Delivery) {
  if delivery.batch_count() > max_batches_at_once {
    fail calls.invalid(
      "That would make {delivery.batch_count().with_commas()} batches, and the most at once is {max_batches_at_once}.",
      field: "batch_size",
    )
  }

  for pairs in delivery.batch_sizes() {
    var order = @find_order(number)
    order.tally = with_received(order.tally, pairs)
    @orders.put(number, order)
    _ = @add_batch(Batch { order: number, pairs, made_at: tx.now })
  }
}

fn with_received(tally: Tally, pairs: Pairs) -> Tally {
  received = Count.of(tally.received + pairs) else fail calls.invalid(
    "An order can't have more than {max_pairs.with_commas()} pairs.",
    field: "pairs",
  )
  Tally { ..tally, received, unfinished: tally.unfinished + pairs }
}
