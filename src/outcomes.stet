// What each mutation leaves in the tables, for the exports' claims. The rules can't see a request,
// so these say that what was asked for is saved, and that nothing else is.
part of state

pub spec fn State.order_row(self, number: Int) -> Order? { @orders.row(number) }

pub spec fn State.batch_row(self, number: Int) -> Batch? { @batches.row(number) }

pub spec fn State.open_order_row(self, number: Int) -> Order? {
  order = try @orders.row(number)
  if order.is_closed { none } else { order }
}

pub spec fn State.is_short(self, number: Int) -> Bool {
  @orders.row(number) is some(order)
    and order.tally.passed + order.tally.unfinished < order.terms.required
}

// A batch, if its order is open.
spec fn State.open_batch_row(self, number: Int) -> Batch? {
  batch = try @batches.row(number)
  if @open_order_row(batch.order) is none { none } else { batch }
}

// ## A planner's changes

pub spec fn State.has_entered(
  self,
  before: State,
  tx: Tx,
  number: Int,
  terms: Terms,
  delivery: Delivery,
) -> Bool {
  number == 101 + before.orders.size()
    and before.orders.row(number) is none
    and @orders.row(number) == Order {
      terms,
      tally: Tally { received: delivery.pairs, unfinished: delivery.pairs },
      revision: 1,
    }
    and @has_loaded_all(before, number, delivery, tx.now)
    and @has_amended_only(before, tx, number, :entered(delivery.pairs))
}

pub spec fn State.has_received(
  self,
  before: State,
  tx: Tx,
  number: Int,
  delivery: Delivery,
) -> Bool {
  has_gained(before.orders.row(number), @orders.row(number), delivery.pairs)
    and @has_loaded_all(before, number, delivery, tx.now)
    and @has_amended_only(before, tx, number, :received(delivery.pairs))
}

pub spec fn State.has_revised(self, before: State, tx: Tx, number: Int, terms: Terms) -> Bool {
  was = before.orders.row(number) else return false
  if was.terms == terms { return identical(self, before) }
  @orders.row(number) is some(now)
    and now.terms == terms
    and (now.tally, now.highest_wash, now.is_closed) == (was.tally, was.highest_wash, was.is_closed)
    and @has_same_batches(before)
    and @has_amended_only(before, tx, number, :revised(was.terms, terms))
}

pub spec fn State.has_recounted(self, before: State, tx: Tx, number: Int, count: Count) -> Bool {
  was = before.batches.row(number) else return false
  if was.pairs == count { return identical(self, before) }
  is_saved = if count == 0 {
    @batches.row(number) is none
  } else {
    @batches.row(number) == Batch { ..was, pairs: count }
  }

  is_saved
    and @batches.differs_only_at(before.batches, number)
    and @last_batch_number == before.last_batch_number
    and has_gained(before.orders.row(was.order), @orders.row(was.order), count - was.pairs)
    and @has_amended_only(before, tx, was.order, :recounted(number, was.pairs, count))
}

pub spec fn State.has_set_closed(
  self,
  before: State,
  tx: Tx,
  number: Int,
  is_closed: Bool,
) -> Bool {
  was = before.orders.row(number) else return false
  if was.is_closed == is_closed { return identical(self, before) }
  @orders.row(number) is some(now)
    and now.is_closed == is_closed
    and (now.terms, now.tally, now.highest_wash) == (was.terms, was.tally, was.highest_wash)
    and @has_same_batches(before)
    and @has_amended_only(before, tx, number, if is_closed { :closed } else { :reopened })
}

// Whether this order's history has gained just this line, and no other order has changed.
spec fn State.has_amended_only(
  self,
  before: State,
  tx: Tx,
  number: Int,
  amendment: Amendment,
) -> Bool {
  revision = @orders.row(number)?.revision else return false
  revision == (before.orders.row(number)?.revision else 0) + 1
    and @history.row((number, revision))
      == Entry { amendment, stamp: Stamp { by: tx.user_id, at: tx.now } }
    and @history.differs_only_at(before.history, (number, revision))
    and @orders.differs_only_at(before.orders, number)
    and identical(@names, before.names)
}

spec fn State.has_same_batches(self, before: State) -> Bool {
  identical(@batches, before.batches) and @last_batch_number == before.last_batch_number
}

spec fn State.has_loaded_all(
  self,
  before: State,
  order: Int,
  delivery: Delivery,
  at: Moment,
) -> Bool {
  made = @last_batch_number - before.last_batch_number
  (made - 1) * delivery.batch_size < delivery.pairs <= made * delivery.batch_size
    and made <= 200
    and @has_loaded(before, order, delivery, at)
}

// Whether an order has this many more pairs, all unfinished, and is otherwise the same but for its
// history.
spec fn has_gained(earlier: Order?, later: Order?, pairs: Int) -> Bool {
  earlier is some(was)
    and later is some(now)
    and (now.terms, now.highest_wash, now.is_closed) == (was.terms, was.highest_wash, was.is_closed)
    and now.tally.received == was.tally.received + pairs
    and (now.tally.passed, now.tally.spoiled) == (was.tally.passed, was.tally.spoiled)
}

// Whether the batches that have been made since `before` are dry ones from this delivery, each as
// full as it can be, and every other batch is as it was.
spec fn State.has_loaded(self, before: State, order: Int, delivery: Delivery, at: Moment) -> Bool {
  every number: Int {
    if before.last_batch_number < number <= @last_batch_number {
      before.batches.row(number) is none
        and @batches.row(number) is some(batch)
        and batch.order == order
        and batch.is_dry()
        and batch.queued_at == at
        and batch.pairs == min(
          delivery.batch_size,
          delivery.pairs - (number - before.last_batch_number - 1) * delivery.batch_size,
        )
    } else {
      identical(@batches.row(number), before.batches.row(number))
    }
  }
}

// ## Changes on the floor

// Whether this batch has gone to `stage`, and nothing else has changed.
pub spec fn State.has_moved(self, before: State, number: Int, stage: Stage) -> Bool {
  before.batches.row(number) is some(was)
    and @batches.row(number) == Batch { ..was, stage }
    and @batches.differs_only_at(before.batches, number)
    and identical(self, State { ..before, batches: @batches })
}

// Whether this batch has begun its next wash, and nothing else has changed but the highest wash
// that its order records.
pub spec fn State.has_run_again(self, before: State, tx: Tx, number: Int) -> Bool {
  was = before.batches.row(number) else return false
  now = @batches.row(number) else return false
  earlier = before.orders.row(was.order) else return false
  stamp = Stamp { by: tx.user_id, at: tx.now }
  now.wash == was.wash + 1
    and now.reruns == was.reruns + [stamp]
    and now == Batch {
      ..was,
      wash: now.wash,
      reruns: now.reruns,
      queued_at: tx.now,
      stage: :washing(stamp),
    }
    and @orders.row(was.order)
      == Order { ..earlier, highest_wash: max(earlier.highest_wash, now.wash) }
    and @batches.differs_only_at(before.batches, number)
    and @orders.differs_only_at(before.orders, was.order)
    and identical(self, State { ..before, batches: @batches, orders: @orders })
}

// The rules say what the new batch holds, and how the order's figures follow.
pub spec fn State.has_divided(
  self,
  before: State,
  number: Int,
  counts: Counts,
  note: Note,
) -> Bool {
  was = before.batches.row(number) else return false
  division = @batches.row(number)?.division() else return false
  others_left = every other: Int {
    other == number
      or division.rewash_batch == other
      or identical(@batches.row(other), before.batches.row(other))
  }

  (earlier, later) = (before.orders.row(was.order), @orders.row(was.order))
  furthest_wash = if counts.rewashed > 0 { was.wash + 1 } else { 1 }
  (division.counts, division.note) == (counts, note)
    and others_left
    and @orders.differs_only_at(before.orders, was.order)
    and (later?.terms, later?.is_closed) == (earlier?.terms, earlier?.is_closed)
    and later?.highest_wash == max(earlier?.highest_wash else 1, furthest_wash)
    and identical(@history, before.history)
    and identical(@names, before.names)
}

// ## Combining and splitting

// Whether just the batches that `made` names have been replaced, by new ones of the same order and
// wash. Those hold `pairs` between them, and each is as full as it can be.
pub spec fn State.has_regrouped(
  self,
  before: State,
  tx: Tx,
  made: Regrouping,
  pairs: Int,
  batch_size: Int,
) -> Bool {
  lead = @batches.row(made.first) else return false
  rest = pairs - (made.last - made.first) * batch_size
  stamp = Stamp { by: tx.user_id, at: tx.now }
  stage = Stage.replaced(Replacement { first: made.first, last: made.last, stamp })
  rows_fit = every number: Int {
    if made.first <= number <= made.last {
      before.batches.row(number) is none
        and is_part_of(
          @batches.row(number),
          lead,
          if number < made.last { batch_size } else { rest },
        )
    } else if made.from.has(number) {
      before.batches.row(number) is some(was)
        and (was.order, was.wash) == (lead.order, lead.wash)
        and was.queued_at >= lead.queued_at
        and @batches.row(number) == Batch { ..was, stage }
    } else {
      identical(@batches.row(number), before.batches.row(number))
    }
  }

  keeps_place = any number in made.from { before.batches.row(number)?.queued_at == lead.queued_at }
  (made.first, made.last) == (before.last_batch_number + 1, @last_batch_number)
    and made.first <= made.last
    and 1 <= rest <= batch_size
    and lead.replaces == made.from
    and rows_fit
    and keeps_place
    and has_gained(before.orders.row(lead.order), @orders.row(lead.order), 0)
    and @has_amended_only(before, tx, lead.order, :regrouped(made))
}

// Whether a batch is waiting with this many pairs, and is otherwise like `whole`.
spec fn is_part_of(row: Batch?, whole: Batch, pairs: Int) -> Bool {
  row is some(batch)
    and whole.stage is :waiting
    and batch.pairs == pairs
    and batch == Batch { ..whole, pairs: batch.pairs }
}

// ## A manager's change

pub spec fn State.has_renamed(self, before: State, id: Text, name: UserName) -> Bool {
  @names.row(id) == name
    and @names.differs_only_at(before.names, id)
    and identical(self, State { ..before, names: @names })
}
