// Combining and splitting the batches that are waiting for a machine.
part of state

// ## When each is allowed. The exports in floor.stet claim these.

spec fn State.is_as_shown(self, choice: Chosen) -> Bool {
  @open_batch_row(choice.number) is some(batch)
    and batch.stage is :waiting
    and batch.pairs == choice.pairs
}

pub spec fn State.allows_combining(self, tx: Tx, chosen: [Chosen]) -> Bool {
  may(tx, :regroup) and @can_combine(chosen)
}

spec fn State.can_combine(self, chosen: [Chosen]) -> Bool {
  2 <= chosen.size <= 200
    and chosen.all_distinct(choice => choice.number)
    and @batches.row(chosen[0].number) is some(first)
    and every choice in chosen {
      @is_as_shown(choice)
        and @batches.row(choice.number) is some(batch)
        and (batch.order, batch.wash) == (first.order, first.wash)
    }
}

pub spec fn State.allows_splitting(self, tx: Tx, choice: Chosen, batch_size: Pairs) -> Bool {
  may(tx, :regroup) and @is_as_shown(choice) and batch_size < choice.pairs <= 200 * batch_size
}

// ## The changes

pub fn State.combine(edit self, tx: Tx, chosen: [Chosen]) -> Regrouping {
  claim succeeds == (old self).allows_combining(tx, chosen)

  permit(tx, :regroup)
  whole = @combination_of(chosen)
  @regroup(tx, whole, whole.pairs)
}

fn State.combination_of(self, chosen: [Chosen]) -> Batch {
  claim succeeds == @can_combine(chosen)
  claim if succeeds {
    @can_give_way_to(result)
      and result.replaces == chosen.map(choice => choice.number)
      and result.pairs == chosen.sum(choice => Int(choice.pairs))
  }

  has_repeats = Set.of(chosen.map(choice => choice.number)).size != chosen.size
  prove has_repeats != chosen.all_distinct(choice => choice.number)
  if chosen.size < 2 or chosen.size > max_combined or has_repeats {
    fail calls.invalid("Choose from 2 to {max_combined} different batches.")
  }

  batches = @find_chosen(chosen)
  if batches.any(batch => batch.order != batches[0].order) {
    fail calls.invalid("Batches of different orders can't be combined.")
  }

  // The page only asks for this if one has been run again and put back since it was listed.
  if batches.any(batch => batch.wash != batches[0].wash) {
    fail calls.invalid("Batches on different washes can't be combined.").with_code(batch_changed)
  }

  @successor(chosen, batches, chosen.sum(choice => Int(choice.pairs)))
}

pub fn State.split(edit self, tx: Tx, choice: Chosen, batch_size: Pairs) -> Regrouping {
  permit(tx, :regroup)
  batches = @find_chosen([choice])
  if batch_size >= choice.pairs {
    fail calls.invalid("Enter fewer pairs than the batch holds.", field: "batch_size")
  }

  check_batch_count(Delivery { pairs: choice.pairs, batch_size })
  @regroup(tx, @successor([choice], batches, choice.pairs), batch_size)
}

// Changes take effect one at a time, so of two people who choose a batch together, the second finds
// that it has changed.
fn State.find_chosen(self, chosen: [Chosen]) -> List<Batch> {
  claim succeeds == every choice in chosen { @is_as_shown(choice) }
  claim if succeeds {
    result.size == chosen.size
      and every i in 0..chosen.size { @batches.row(chosen[i].number) == result[i] }
  }

  changed = chosen.filter(choice => {
    batch = @batches.get(choice.number) else return true
    batch.stage is not :waiting or batch.pairs != choice.pairs
  })

  if not changed.is_empty() { fail @out_of_date(changed.map(choice => choice.number)) }
  chosen.map(choice => @find_open_batch(choice.number))
}

fn State.out_of_date(self, numbers: [Int]) -> calls.CallError {
  rest: Text = if numbers is [number] { "has changed. {@news_of(number)}" } else { "have changed." }
  calls.invalid("Nothing was saved, since {name_each(numbers)} {rest}").with_code(batch_changed)
}

fn State.news_of(self, number: Int) -> Text {
  batch = @batches.get(number) else return "There's no such batch now."
  if batch.stage is :waiting { return "Its count is now {batch.pairs.with_commas()}." }
  @out_of_turn(number, batch).message
}

// One batch with all the pairs of the chosen ones, their notes and their place in the queue.
fn State.successor(self, chosen: [Chosen], batches: [Batch], pairs: Pairs) -> Batch {
  var notes_from = batches.flat_map(batch => @noted_divisions(batch)).sorted()
  notes_from.dedup()
  Batch {
    order: batches[0].order,
    pairs,
    wash: batches[0].wash,
    queued_at: batches.map(batch => batch.queued_at).min() else panic("a batch was chosen"),
    replaces: chosen.map(choice => choice.number),
    notes_from,
    reruns: [],
  }
}

// The divided batches whose notes this one shows.
fn State.noted_divisions(self, batch: Batch) -> List<Int> {
  parent = batch.parent else return batch.notes_from
  has_note = @batches.get(parent)?.division() is some(division) and not division.note.is_blank()
  if has_note { [parent] } else { [] }
}

// Empties the batches that `whole` replaces into one heap, and loads that as a delivery is. Each
// pass of the loops only moves pairs from one batch to another, so the order's figures stay right.
fn State.regroup(edit self, tx: Tx, whole: Batch, batch_size: Pairs) -> Regrouping {
  proved require @can_give_way_to(whole)
  claim succeeds
  claim if succeeds {
    identical(result.from, whole.replaces)
      and @has_regrouped(old self, tx, result, whole.pairs, batch_size)
  }

  if whole.wash > @find_order(whole.order).highest_wash {
    panic("an order records its highest wash")
  }

  count = Delivery { pairs: whole.pairs, batch_size }.batch_count()
  (first, last) = (@last_batch_number + 1, @last_batch_number + count)
  if @batches.has(first) { panic("a batch's number is never used twice") }
  @last_batch_number = first

  stage = Stage.replaced(Replacement { first, last, stamp: stamp(tx) })
  var heaped = 0
  for done, number in whole.replaces {
    invariant heaped == (old self).pairs_in(whole.replaces[..done])
    invariant if done == 0 {
      @batches.row(first) is none
    } else {
      is_part_of(@batches.row(first), whole, heaped)
    }

    invariant every other: Int {
      if whole.replaces[..done].has(other) {
        (old @batches).row(other) is some(was) and @batches.row(other) == Batch { ..was, stage }
      } else {
        other == first or identical(@batches.row(other), (old @batches).row(other))
      }
    }

    batch = @find_batch(number)
    prove batch.stage is :waiting
      and batch.order == whole.order
      and batch.wash == whole.wash
      and number != first
    heaped += batch.pairs
    @batches.put(number, Batch { ..batch, stage })
    @batches.put(first, Batch { ..whole, pairs: heaped })
  }

  spec emptied = self
  for full in first..last {
    invariant is_part_of(@batches.row(full), whole, heaped)
    invariant @last_batch_number == full and heaped == whole.pairs - (full - first) * batch_size
    invariant every number: Int {
      if first <= number <= full {
        (old @batches).row(number) is none
          and is_part_of(
            @batches.row(number),
            whole,
            if number < full { batch_size } else { heaped },
          )
      } else {
        identical(@batches.row(number), emptied.batches.row(number))
      }
    }

    heaped -= batch_size
    @batches.put(full, Batch { ..whole, pairs: batch_size })
    _ = @add_batch(Batch { ..whole, pairs: heaped })
  }

  regrouping = Regrouping { from: whole.replaces, first, last }
  @record(tx, whole.order, :regrouped(regrouping))
  regrouping
}

spec fn State.pairs_in(self, numbers: [Int]) -> Int {
  numbers.sum(number => @batches.row(number)?.pairs else 0)
}

// Whether the batches that `whole` replaces are waiting for its wash, and hold just its pairs.
spec fn State.can_give_way_to(self, whole: Batch) -> Bool {
  are_alike = every number in whole.replaces {
    @batches.row(number) is some(batch)
      and batch.stage is :waiting
      and (batch.order, batch.wash) == (whole.order, whole.wash)
      and batch.queued_at >= whole.queued_at
  }

  keeps_place = any number in whole.replaces { @batches.row(number)?.queued_at == whole.queued_at }
  are_alike
    and keeps_place
    and whole.stage is :waiting
    and whole.reruns.is_empty()
    and whole.replaces.all_distinct(number => number)
    and @pairs_in(whole.replaces) == whole.pairs
    and @open_order_row(whole.order) is not none
}
