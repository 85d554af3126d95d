// The changes that a planner makes.
part of state

// Orders are numbered from here, so that the first ones aren't taken for batches.
const first_order_number = 101

// Returns the new order's number.
pub fn State.enter_order(edit self, tx: Tx, take terms: Terms, delivery: Delivery) -> Int {
  claim succeeds == (may(tx, :plan) and delivery.pairs <= 200 * delivery.batch_size)

  permit(tx, :plan)
  number = first_order_number + @orders.size()
  @orders.insert(number, Order { terms })
  @load_batches(tx, number, delivery)
  @record(tx, number, :entered(delivery.pairs))
  number
}

// For a later delivery, such as pairs to replace those that were spoiled.
pub fn State.receive(edit self, tx: Tx, number: Int, delivery: Delivery) {
  claim succeeds
    == (may(tx, :plan)
      and delivery.pairs <= 200 * delivery.batch_size
      and (old self).open_order_row(number) is some(was)
      and was.tally.received + delivery.pairs <= 1_000_000)

  permit(tx, :plan)
  _ = @find_open_order(number)
  @load_batches(tx, number, delivery)
  @record(tx, number, :received(delivery.pairs))
}

pub fn State.revise(edit self, tx: Tx, number: Int, terms: Terms) {
  claim succeeds
    == (may(tx, :plan)
      and (old self).open_order_row(number) is some(was)
      and terms.wash_limit >= was.highest_wash)

  permit(tx, :plan)
  order = @find_open_order(number)
  if terms == order.terms { return }
  if terms.wash_limit < order.highest_wash {
    fail calls.invalid(
      "Some pairs have already been sent to wash {order.highest_wash}, so the limit can't be lower.",
      field: "wash_limit",
    )
  }

  @orders.put(number, Order { ..order, terms })
  @record(tx, number, :revised(order.terms, terms))
}

// Corrects the number received, before or after the first wash. A count of 0 removes a dry batch.
pub fn State.recount(edit self, tx: Tx, number: Int, count: Count) {
  claim succeeds
    == (may(tx, :plan)
      and (old @batches).row(number) is some(was)
      and was.wash == 1
      and (was.stage is :waiting or (was.stage is :washed(_) and count >= 1))
      and (old self).open_order_row(was.order) is some(its_order)
      and 0 <= its_order.tally.received + count - was.pairs <= 1_000_000)

  permit(tx, :plan)
  batch = @find_open_batch(number)
  if batch.wash > 1 {
    fail calls.invalid(
      "A rewash can't be recounted. A pair that's missing from it is counted as spoiled."
    )
  }

  if batch.stage is :washing(_) | :divided(_) | :replaced(_) { fail @out_of_turn(number, batch) }
  if count == 0 and not batch.is_dry() {
    fail calls.invalid("A washed batch can't be removed, so its count has to be at least 1.")
  }

  if count == batch.pairs { return }
  @add_received(batch.order, count - batch.pairs)
  match Pairs.of(count) {
    some(pairs) => @batches.put(number, Batch { ..batch, pairs })
    none => @batches.remove(number)
  }

  @record(tx, batch.order, :recounted(number, batch.pairs, count))
}

// A closed order leaves the board and the floor, with its figures as they stand.
pub fn State.set_closed(edit self, tx: Tx, number: Int, is_closed: Bool) {
  claim succeeds == (may(tx, :plan) and (old @orders).row(number) is not none)

  permit(tx, :plan)
  order = @find_order(number)
  if order.is_closed == is_closed { return }
  @orders.put(number, Order { ..order, is_closed })
  @record(tx, number, if is_closed { :closed } else { :reopened })
}

fn State.record(edit self, tx: Tx, number: Int, take amendment: Amendment) {
  var order = @find_order(number)
  order.revision += 1
  @history.insert((number, order.revision), Entry { amendment, stamp: stamp(tx) })
  @orders.put(number, order)
}

fn State.load_batches(edit self, tx: Tx, number: Int, delivery: Delivery) {
  proved require @orders.has(number)

  check_batch_count(delivery)
  for loaded, pairs in delivery.batch_sizes() {
    invariant @orders.differs_only_at(old @orders, number)
    invariant has_gained(
      (old @orders).row(number),
      @orders.row(number),
      min(delivery.pairs, loaded * delivery.batch_size),
    )
    invariant @orders.row(number)?.revision == (old @orders).row(number)?.revision
    invariant @last_batch_number == old @last_batch_number + loaded
    invariant @has_loaded(old self, number, delivery, tx.now)

    @add_received(number, pairs)
    _ = @add_batch(Batch { order: number, pairs, queued_at: tx.now })
  }
}

fn check_batch_count(delivery: Delivery) {
  if delivery.batch_count() > max_batches_at_once {
    fail calls.invalid(
      "That would make {delivery.batch_count().with_commas()} batches, and the most at once is {max_batches_at_once}.",
      field: "batch_size",
    )
  }
}

// `pairs` is negative if a recount has found fewer.
fn State.add_received(edit self, number: Int, pairs: Int) {
  order = @find_order(number)
  received = Count.of(order.tally.received + pairs)
    else fail calls.invalid("An order can't have more than {max_pairs.with_commas()} pairs.")
  tally = Tally { ..order.tally, received, unfinished: order.tally.unfinished + pairs }
  @orders.put(number, Order { ..order, tally })
}
