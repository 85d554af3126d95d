// The changes that washers and inspectors make.
part of state

// ## When each is allowed. Both the methods here and the exports in floor.stet claim these.

pub spec fn State.allows_starting(self, tx: Tx, number: Int) -> Bool {
  may(tx, :wash) and @open_batch_row(number)?.stage is some(:waiting)
}

// A wash ends by being finished, put back or run again.
pub spec fn State.allows_ending(self, tx: Tx, number: Int) -> Bool {
  may(tx, :wash) and @open_batch_row(number)?.stage is some(:washing(_))
}

pub spec fn State.allows_running_again(self, tx: Tx, number: Int) -> Bool {
  @allows_ending(tx, number)
    and @batches.row(number) is some(batch)
    and @orders.row(batch.order) is some(order)
    and batch.wash + 1 <= order.terms.wash_limit
}

pub spec fn State.allows_dividing(
  self,
  tx: Tx,
  number: Int,
  counts: Counts,
  is_confirmed: Bool,
) -> Bool {
  may(tx, :inspect)
    and @open_batch_row(number) is some(batch)
    and batch.stage is :washed(_)
    and counts.passed + counts.rewashed + counts.spoiled == batch.pairs
    and @orders.row(batch.order) is some(order)
    and (counts.rewashed == 0 or batch.wash < order.terms.wash_limit)
    and (is_confirmed
      or @is_short(batch.order)
      or order.tally.received - order.tally.spoiled - counts.spoiled >= order.terms.required)
}

// ## The changes

// Each change to a wash returns the batch as it was.
pub fn State.start_wash(edit self, tx: Tx, number: Int) -> Batch {
  claim succeeds == (old self).allows_starting(tx, number)

  permit(tx, :wash)
  batch = @find_open_batch(number)
  if batch.stage is not :waiting { fail @out_of_turn(number, batch) }
  @batches.put(number, Batch { ..batch, stage: :washing(stamp(tx)) })
  batch
}

// Returns the batch, if it's in a machine and the caller may end its wash.
fn State.permit_ending(self, tx: Tx, number: Int) -> Batch {
  permit(tx, :wash)
  batch = @find_open_batch(number)
  if batch.stage is not :washing(_) { fail @out_of_turn(number, batch) }
  batch
}

// For a batch that was started by mistake.
pub fn State.put_back(edit self, tx: Tx, number: Int) -> Batch {
  claim succeeds == (old self).allows_ending(tx, number)

  batch = @permit_ending(tx, number)
  @batches.put(number, Batch { ..batch, stage: :waiting })
  batch
}

// Any washer may finish a wash, since it can outlast the shift of the one who started it.
pub fn State.finish_wash(edit self, tx: Tx, number: Int) -> Batch {
  claim succeeds == (old self).allows_ending(tx, number)

  batch = @permit_ending(tx, number)
  @batches.put(number, Batch { ..batch, stage: :washed(stamp(tx)) })
  batch
}

// Like any rewash, the batch is queued from when it was sent to its new wash.
pub fn State.run_again(edit self, tx: Tx, number: Int) -> Batch {
  claim succeeds == (old self).allows_running_again(tx, number)

  batch = @permit_ending(tx, number)
  order = @find_order(batch.order)
  if batch.wash >= order.terms.wash_limit {
    fail calls.invalid(
      "Batch {number} is already on wash {batch.wash}, and its fabric can't bear another."
    )
  }

  wash = batch.wash + 1
  @orders.put(batch.order, Order { ..order, highest_wash: max(order.highest_wash, wash) })
  @batches.put(number, Batch {
    ..batch,
    wash,
    queued_at: tx.now,
    stage: :washing(stamp(tx)),
    reruns: batch.reruns + [stamp(tx)],
  })

  batch
}

// Changes take effect one at a time, so of two inspectors who submit together, the second finds
// the batch already divided.
pub fn State.divide(
  edit self,
  tx: Tx,
  number: Int,
  counts: Counts,
  note: Note,
  is_confirmed: Bool,
) {
  // The rules can't see what was asked for. What's recorded is what the inspector counted.
  claim if succeeds { @batches.row(number)?.division()?.counts == counts }

  // A second inspector is refused, and isn't led to think that their counts were saved.
  claim if (old @batches).row(number)?.division() is not none { fails }

  claim succeeds == (old self).allows_dividing(tx, number, counts, is_confirmed)

  permit(tx, :inspect)
  batch = @find_open_batch(number)
  :washed(washed) = batch.stage else fail @out_of_turn(number, batch)
  var order = @find_order(batch.order)
  if counts.refusal(batch.pairs, batch.wash, order.terms.wash_limit) is some(reason) {
    fail calls.invalid(reason).with_code(counts_refused)
  }

  if not is_confirmed and 0 <= order.tally.spare(order.terms.required) < counts.spoiled {
    // The page asks in its own words. These are for an inspector who has left the screen.
    fail calls.invalid(
      "Batch {number} wasn't divided. It would make its order short, so open it to confirm."
    ).with_code(needs_confirming)
  }

  var rewash_batch: Int? = none
  if Pairs.of(counts.rewashed) is some(pairs) {
    wash = batch.wash + 1
    rewash_batch = @add_batch(Batch {
      order: batch.order,
      pairs,
      wash,
      parent: number,
      queued_at: tx.now,
      replaces: [],
      notes_from: [],
      reruns: [],
    })

    order.highest_wash = max(order.highest_wash, wash)
  }

  order.tally = counts.applied_to(order.tally)
  @orders.put(batch.order, order)
  division = Division { counts, note, rewash_batch, washed, inspected: stamp(tx) }
  @batches.put(number, Batch { ..batch, stage: :divided(division) })
}

// Tells someone whose screen was out of date where the batch really is.
fn State.out_of_turn(self, number: Int, batch: Batch) -> calls.CallError {
  message: Text = match batch.stage {
    :waiting => "Batch {number} is still waiting to be washed."
    :washing(started) => "Batch {number} is in the machine. {@name_of(started.by)} started it."
    :washed(finished) => "{@name_of(finished.by)} has already finished washing batch {number}."
    :divided(division) => "{@name_of(division.inspected.by)} has already divided batch {number}."
    :replaced(it) => "{@name_of(it.stamp.by)} has put the pairs of batch {number} into {name_run(it.first, it.last)}."
  }

  calls.invalid(message)
}
