// Combining and splitting the batches that are waiting for a machine.
part of state

// ## When each is allowed. The exports in floor.stet claim these.

spec fn State.is_as_shown(self, choice: Chosen) -> Bool {
  @open_batch_row(choice.number) is some(batch)
    and batch.stage is :waiting
    and batch.pairs == choice.pairs
}

pub spec fn State.allows_combining(self, tx: Tx, chosen: [Chosen]) -> Bool {
  may(tx, :regroup)
    and 2 <= chosen.size <= 200
    and chosen.all_distinct(choice => choice.number)
    and @batches.row(chosen[0].number) is some(first)
    and every choice in chosen {
      @is_as_shown(choice)
        and @batches.row(choice.number) is some(batch)
        and (batch.order, batch.wash) == (first.order, first.wash)
    }
}

pub spec fn State.allows_splitting(self, tx: Tx, choice: Chosen, batch_size: Pairs) -> Bool {
  may(tx, :regroup) and @is_as_shown(choice) and batch_size < choice.pairs <= 200 * batch_size
}

// ## The changes

pub fn State.combine(edit self, tx: Tx, chosen: [Chosen]) -> Regrouping {
  permit(tx, :regroup)
  has_repeats = Set.of(chosen.map(choice => choice.number)).size != chosen.size
  if chosen.size < 2 or chosen.size > max_combined or has_repeats {
    fail calls.invalid("Choose from 2 to {max_combined} different batches.")
  }

  batches = @find_chosen(chosen)
  if batches.any(batch => batch.order != batches[0].order) {
    fail calls.invalid("Batches of different orders can't be combined.")
  }

  if batches.any(batch => batch.wash != batches[0].wash) {
    fail calls.invalid("Batches on different washes can't be combined.")
  }

  pairs = chosen.sum(choice => Int(choice.pairs))
  @regroup(tx, @successor(chosen, batches, pairs), pairs)
}

pub fn State.split(edit self, tx: Tx, choice: Chosen, batch_size: Pairs) -> Regrouping {
  permit(tx, :regroup)
  batches = @find_chosen([choice])
  if batch_size >= choice.pairs {
    fail calls.invalid("Enter fewer pairs than the batch holds.", field: "batch_size")
  }

  check_batch_count(Delivery { pairs: choice.pairs, batch_size })
  @regroup(tx, @successor([choice], batches, choice.pairs), batch_size)
}

// Changes take effect one at a time, so of two people who choose a batch together, the second finds
// that it has changed.
fn State.find_chosen(self, chosen: [Chosen]) -> List<Batch> {
  changed = chosen.filter(choice => {
    batch = @batches.get(choice.number) else return true
    batch.stage is not :waiting or batch.pairs != choice.pairs
  })

  if not changed.is_empty() { fail @out_of_date(changed.map(choice => choice.number)) }
  chosen.map(choice => @find_open_batch(choice.number))
}

fn State.out_of_date(self, numbers: [Int]) -> calls.CallError {
  rest: Text = if numbers is [number] { "has changed. {@news_of(number)}" } else { "have changed." }
  calls.invalid("Nothing was saved, since {name_each(numbers)} {rest}").with_code(batch_changed)
}

fn State.news_of(self, number: Int) -> Text {
  batch = @batches.get(number) else return "There's no such batch now."
  if batch.stage is :waiting { return "Its count is now {batch.pairs.with_commas()}." }
  @out_of_turn(number, batch).message
}

// One batch with all the pairs of the chosen ones, their notes and their place in the queue.
fn State.successor(self, chosen: [Chosen], batches: [Batch], pairs: Pairs) -> Batch {
  var notes_from = batches.flat_map(batch => @noted_divisions(batch)).sorted()
  notes_from.dedup()
  Batch {
    order: batches[0].order,
    pairs,
    wash: batches[0].wash,
    queued_at: batches.map(batch => batch.queued_at).min() else panic("a batch was chosen"),
    replaces: chosen.map(choice => choice.number),
    notes_from,
  }
}

// The divided batches whose notes this one shows.
fn State.noted_divisions(self, batch: Batch) -> List<Int> {
  parent = batch.parent else return batch.notes_from
  has_note = @batches.get(parent)?.division() is some(division) and not division.note.is_blank()
  if has_note { [parent] } else { [] }
}

// Loads `whole` into new batches as a delivery is, in place of those that it replaces.
fn State.regroup(edit self, tx: Tx, whole: Batch, batch_size: Pairs) -> Regrouping {
  first = @last_batch_number + 1
  for pairs in Delivery { pairs: whole.pairs, batch_size }.batch_sizes() {
    _ = @add_batch(Batch { ..whole, pairs })
  }

  stage = Stage.replaced(Replacement { first, last: @last_batch_number, stamp: stamp(tx) })
  for number in whole.replaces { @batches.put(number, Batch { ..@find_batch(number), stage }) }

  regrouping = Regrouping { from: whole.replaces, first, last: @last_batch_number }
  @record(tx, whole.order, :regrouped(regrouping))
  regrouping
}
