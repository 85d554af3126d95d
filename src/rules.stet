// The rules that every change has to follow.
part of state

pub State is saved_state.Stored {
  keeps_members = true
  keeps_jobs = true
  staff_role = Role.manager.rank()  // The lowest rank for an export that takes `Staff`.

  // This runs after every change, whichever mutation, job or sign-up made it. If a rule is broken,
  // nothing is saved. To add a rule, copy one of these, and test it in state.tests.
  fn rules(before: State, after: State, edit tx: saved_state.Tx) {
    // A new table won't compile until it's listed here. Give it a rule, or write `name: _`.
    State { names, orders, batches, last_batch_number: _ } = after

    only_own_name = names.all_changes(before.names, (member_id, _, _) => member_id == tx.user_id)
    tx.guard_rule(
      "only a manager can set someone else's name",
      only_own_name or tx.role >= Role.manager.rank(),
    )

    only_planners = may(tx, :plan) or orders.all_changes(before.orders, (_, _, _) => false)
    tx.guard_rule("only a planner can enter or change an order", only_planners)

    orders_stay = orders.all_changes(before.orders, (_, _, order) => order is not none)
    tx.guard_rule("an order is never removed", orders_stay)

    steps_in_order = batches.all_changes(before.batches, (_, was, now) => is_step(tx, was, now))
    kept_steps =
      tx.keeps_rule("a batch moves one step at a time, by whoever has that duty", steps_in_order)
    proved require kept_steps
  }

  // These are also tested on all of the saved rows, when a new release starts.
  fn invariants(before: State, after: State, edit checks: saved_state.Checks) {
    adds_up = totals_match(before, after, batch => batch.received(), tally => tally.received)
      and totals_match(before, after, batch => batch.unfinished(), tally => tally.unfinished)
    kept_adds_up = checks.keeps_rule("an order's figures are what its batches add up to", adds_up)
    proved require kept_adds_up
  }
}

// Whether the caller may change a batch in this way. It's none before it's made.
fn is_step(tx: Tx, was: Batch?, now: Batch?) -> Bool {
  batch = now else return false
  earlier = was else return batch.stage is :waiting and may(tx, :plan)
  if batch != Batch { ..earlier, stage: batch.stage } { return false }
  match (earlier.stage, batch.stage) {
    (:waiting, :washing(done)) | (:washing(_), :washed(done)) =>
      may(tx, :wash) and done == stamp(tx)
    (:washing(_), :waiting) => may(tx, :wash)
    else => false
  }
}

fn totals_match(
  before: State,
  after: State,
  amount: fn(Batch) -> Int,
  total: fn(Tally) -> Int,
) -> Bool {
  after.batches.totals_match(
    before.batches,
    key: batch => batch.order,
    amount: amount,
    totals: after.orders,
    totals_before: before.orders,
    total: order => total(order.tally),
  )
}
