// The rules that every change has to follow, whichever mutation, job or sign-up made it. If one is
// broken, nothing is saved. Those with a `proved require` are also proved for every mutation.
// rules.tests breaks each on purpose.
part of state

pub State is saved_state.Stored {
  keeps_members = true
  keeps_jobs = true
  staff_role = Role.manager.rank()  // The lowest rank for an export that takes `Staff`.

  fn rules(before: State, after: State, edit tx: Tx) {
    // A new table won't compile until it's listed here. Give it a rule, or write `name: _`.
    State { names, orders, batches, history, last_batch_number } = after

    only_own_name = names.all_changes(before.names, (member_id, _, _) => member_id == tx.user_id)
    tx.guard_rule(
      "only a manager can set someone else's name",
      only_own_name or tx.role >= Role.manager.rank(),
    )

    // Anyone may give their own as they join.
    names_stay = tx.role >= Role.manager.rank() or names.all_old_rows(before.names, _ => false)
    kept_names = tx.keeps_rule("only a manager can change a name", names_stay)
    proved require kept_names

    only_planners =
      may(tx, :plan) or orders.all_changes(before.orders, (_, was, now) => same_plan(was, now))
    kept_planners = tx.keeps_rule("only a planner can enter or change an order", only_planners)
    proved require kept_planners

    orders_stay = orders.all_changes(before.orders, (_, _, order) => order is not none)
    kept_orders = tx.keeps_rule("an order is never removed", orders_stay)
    proved require kept_orders

    only_added =
      history.all_changes(before.history, (_, was, now) => was is none and now?.stamp == stamp(tx))
    kept_history =
      tx.keeps_rule("an order's history is only added to, in one's own name", only_added)
    proved require kept_history

    only_open = leaves_closed_orders(before, after)
    kept_closed =
      tx.keeps_rule("a closed order's terms, figures and batches stay as they are", only_open)
    proved require kept_closed

    is_final = batches.all_old_rows(before.batches, batch => batch.stage is not :divided(_))
    kept_final = tx.keeps_rule("a batch is divided only once", is_final)
    proved require kept_final

    in_turn = batches.all_changes(before.batches, (_, was, now) => is_step(tx, was, now))
    kept_turns =
      tx.keeps_rule("a batch moves one step at a time, by whoever has that duty", in_turn)
    proved require kept_turns

    is_carried = carries_rewashes(before, after)
    kept_carried =
      tx.keeps_rule("pairs that go back form one new batch, with their wash count", is_carried)
    proved require kept_carried

    is_kept = regroups_within_a_wash(before, after)
    kept_regrouped =
      tx.keeps_rule("pairs that are combined or split keep their order and their wash", is_kept)
    proved require kept_regrouped

    // With the invariant on the count, this covers the numbers of batches that were removed.
    is_unused = last_batch_number >= before.last_batch_number
      and batches.all_changes(
        before.batches,
        (number, was, _) => was is not none or number > before.last_batch_number,
      )
    kept_unused = tx.keeps_rule("a batch's number is never used twice", is_unused)
    proved require kept_unused

    is_told = history_tells_changes(before, after)
    kept_told =
      tx.keeps_rule("each of a planner's changes adds a line that tells what changed", is_told)
    proved require kept_told
  }

  // These are also tested on all of the saved rows, when a new release starts.
  fn invariants(before: State, after: State, edit checks: saved_state.Checks) {
    adds_up = figures_match_batches(before, after)
    kept_adds_up = checks.keeps_rule("an order's figures are what its batches add up to", adds_up)
    proved require kept_adds_up

    within_limit = keeps_wash_limits(before, after)
    kept_limit = checks.keeps_rule("no batch goes beyond its wash limit", within_limit)
    proved require kept_limit

    is_counted = after.batches.all_changes(
      before.batches,
      (number, was, _) => was is not none or number <= after.last_batch_number,
    )
    kept_count = checks.keeps_rule("no batch's number is above the last one given out", is_counted)
    proved require kept_count
  }
}

// ## Orders

// Whether all that a planner decides about an order is unchanged.
fn same_plan(was: Order?, now: Order?) -> Bool {
  was?.terms == now?.terms
    and was?.tally.received == now?.tally.received
    and was?.is_closed == now?.is_closed
}

fn leaves_closed_orders(before: State, after: State) -> Bool {
  orders_left = after.orders.all_changes(before.orders, (_, was, now) => {
    was?.is_closed != true or (was?.terms == now?.terms and was?.tally == now?.tally)
  })

  batches_left = after.batches.all_changes(before.batches, (_, was, now) => {
    not is_in_closed_order(before, was) and not is_in_closed_order(before, now)
  })

  orders_left and batches_left
}

fn is_in_closed_order(state: State, batch: Batch?) -> Bool {
  batch is some(it) and state.orders.get(it.order)?.is_closed == true
}

// Tally's own `where` then makes the last three add up to the first.
fn figures_match_batches(before: State, after: State) -> Bool {
  totals_match(before, after, batch => batch.received(), tally => tally.received)
    and totals_match(before, after, batch => batch.passed(), tally => tally.passed)
    and totals_match(before, after, batch => batch.spoiled(), tally => tally.spoiled)
    and totals_match(before, after, batch => batch.unfinished(), tally => tally.unfinished)
}

fn totals_match(
  before: State,
  after: State,
  amount: fn(Batch) -> Int,
  total: fn(Tally) -> Int,
) -> Bool {
  after.batches.totals_match(
    before.batches,
    key: batch => batch.order,
    amount: amount,
    totals: after.orders,
    totals_before: before.orders,
    total: order => total(order.tally),
  )
}

// No batch is past its order's highest wash, and that never falls. Order's own `where` keeps it
// within the limit.
fn keeps_wash_limits(before: State, after: State) -> Bool {
  is_recorded = after.batches.all_new_values(
    before.batches,
    batch => (batch.order, batch.wash),
    ((number, wash)) => after.orders.get(number) is some(order) and wash <= order.highest_wash,
  )
  never_falls = after.orders.all_changes(before.orders, (_, was, now) => {
    (was?.highest_wash else 0) <= (now?.highest_wash else 0)
  })

  is_recorded and never_falls
}

// ## Batches

// Whether the caller may change a batch in this way. It's none before it's made, and after
// a recount has removed it.
fn is_step(tx: Tx, was: Batch?, now: Batch?) -> Bool {
  batch = now else return was?.is_dry() == true and may(tx, :plan)
  earlier = was
    else return batch.stage is :waiting and batch.reruns.is_empty() and may(tx, duty_to_make(batch))

  // A recount, which keeps a washed batch's washer and time.
  if batch.wash == 1 and batch.stage == earlier.stage and batch.stage is :waiting | :washed(_) {
    return batch == Batch { ..earlier, pairs: batch.pairs } and may(tx, :plan)
  }

  if batch.wash != earlier.wash {
    return may(tx, :wash) and is_rerun(earlier, batch, stamp(tx))
  }

  if not identical_but_for_stage(earlier, batch) { return false }
  match (earlier.stage, batch.stage) {
    (:waiting, :washing(done)) | (:washing(_), :washed(done)) =>
      may(tx, :wash) and done == stamp(tx)
    (:washing(_), :waiting) => may(tx, :wash)
    (:washed(washed), :divided(division)) =>
      may(tx, :inspect) and division.washed == washed and division.inspected == stamp(tx)
    (:waiting, :replaced(replacement)) => may(tx, :regroup) and replacement.stamp == stamp(tx)
    else => false
  }
}

// Whether a batch has stayed in its machine, with the same pairs, for just one more wash.
fn is_rerun(was: Batch, now: Batch, done: Stamp) -> Bool {
  was.stage is :washing(_)
    and now.stage == :washing(done)
    and now.wash == was.wash + 1
    and now.reruns == was.reruns + [done]
    and (now.order, now.pairs, now.parent, now.queued_at)
      == (was.order, was.pairs, was.parent, done.at)
    and now.replaces == was.replaces
    and now.notes_from == was.notes_from
}

fn duty_to_make(batch: Batch) -> Duty {
  if not batch.replaces.is_empty() { return :regroup }
  if batch.wash == 1 { :plan } else { :inspect }
}

fn identical_but_for_stage(a: Batch, b: Batch) -> Bool {
  (a.order, a.pairs, a.wash, a.parent, a.queued_at)
      == (b.order, b.pairs, b.wash, b.parent, b.queued_at)
    and a.replaces == b.replaces
    and a.notes_from == b.notes_from
    and a.reruns == b.reruns
}

fn carries_rewashes(before: State, after: State) -> Bool {
  after.batches.all_changes(before.batches, (number, was, now) => {
    batch = now else return true
    hands_on(before, after, number, batch)
      and (was is not none or comes_from_parent(after, number, batch))
  })
}

// If this batch has sent pairs back, they're all in a new batch of the same order, one wash on.
fn hands_on(before: State, after: State, number: Int, batch: Batch) -> Bool {
  division = batch.division() else return true
  next_number = division.rewash_batch else return true
  next = after.batches.get(next_number) else return false
  not before.batches.has(next_number)
    and next.parent == number
    and next.order == batch.order
    and next.pairs == division.counts.rewashed
    and next.wash == batch.wash + 1
}

// If this new batch is a rewash, it's the one that its parent names.
fn comes_from_parent(after: State, number: Int, batch: Batch) -> Bool {
  parent = batch.parent else return true
  after.batches.get(parent)?.division()?.rewash_batch == number
}

// ## Combining and splitting

// Each batch that's replaced, or replaces others, is named in its order's new line, and all that a
// line names are on one wash. `tells_of_order` keeps the figures, so no pair is gained or lost.
fn regroups_within_a_wash(before: State, after: State) -> Bool {
  all_named = after.batches.all_changes(before.batches, (number, was, now) => {
    batch = now else return true
    if batch.stage is :replaced(it) {
      return added_line(before, after, batch.order) is some(:regrouped(line))
        and line.from.has(number)
        and (it.first, it.last) == (line.first, line.last)
    }

    if was is not none or batch.replaces.is_empty() { return true }
    added_line(before, after, batch.order) is some(:regrouped(line))
      and line.first <= number <= line.last
  })

  all_true = after.history.all_changes(before.history, ((order, _), _, now) => {
    some(:regrouped(line)) = now?.amendment else return true
    tells_of_batches(line, order, before, after)
  })

  all_named and all_true
}

fn tells_of_batches(line: Regrouping, order: Int, before: State, after: State) -> Bool {
  wash = after.batches.get(line.first)?.wash else return false
  if line.from.is_empty() or line.last < line.first { return false }
  are_replaced = line.from.all(number => {
    before.batches.get(number)?.stage is some(:waiting)
      and after.batches.get(number) is some(batch)
      and batch.stage is :replaced(_)
      and (batch.order, batch.wash) == (order, wash)
  })

  are_new = numbers_in(line.first, line.last).all(number => {
    not before.batches.has(number)
      and after.batches.get(number) is some(batch)
      and batch.replaces == line.from
      and (batch.order, batch.wash) == (order, wash)
  })

  are_replaced and are_new
}

// ## The history

fn history_tells_changes(before: State, after: State) -> Bool {
  orders_told = after.orders.all_changes(before.orders, (number, was, now) => {
    order = now else return false
    line = added_line(before, after, number)
      else return same_plan(was, now) and was?.revision == order.revision
    order.revision == (was?.revision else 0) + 1 and tells_of_order(line, was, order)
  })

  // An order's figures wouldn't show pairs that were moved from one of its batches to another.
  batches_told = after.batches.all_changes(before.batches, (number, was, now) => {
    match (was, now) {
      (none, some(made)) if made.wash == 1 and made.replaces.is_empty() =>
        added_line(before, after, made.order) is some(:entered(_) | :received(_))
      (some(batch), _) if now?.pairs != batch.pairs => added_line(before, after, batch.order)
        == Amendment.recounted(number, batch.pairs, now?.pairs else 0)
      else => true
    }
  })

  // Each new line is one that `orders_told` has tested, so none is added where nothing has changed.
  none_made_up = after.history.all_changes(before.history, ((number, revision), _, _) => {
    after.orders.get(number)?.revision == revision
      and before.orders.get(number)?.revision != revision
  })

  orders_told and batches_told and none_made_up
}

// The line that this change has put at the top of an order's history.
fn added_line(before: State, after: State, number: Int) -> Amendment? {
  order = try after.orders.get(number)
  if before.history.has((number, order.revision)) { return none }
  after.history.get((number, order.revision))?.amendment
}

// Whether a line accounts for all that's different in what a planner decides about an order.
fn tells_of_order(line: Amendment, earlier: Order?, now: Order) -> Bool {
  was = earlier
    else return line is :entered(pairs) and pairs == now.tally.received and not now.is_closed
  gained = now.tally.received - was.tally.received
  (same_terms, same_status) = (now.terms == was.terms, now.is_closed == was.is_closed)
  match line {
    :entered(_) => false
    :received(pairs) => gained == pairs and same_terms and same_status
    :recounted(_, from, to) => gained == to - from and gained != 0 and same_terms and same_status
    :revised(from, to) =>
      from == was.terms and to == now.terms and not same_terms and gained == 0 and same_status
    :closed => now.is_closed and not was.is_closed and same_terms and gained == 0
    :reopened => was.is_closed and not now.is_closed and same_terms and gained == 0
    :regrouped(_) => now == Order { ..was, revision: now.revision }
  }
}
