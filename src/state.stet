// What the server saves, and the rules that it follows. Rows are held in memory, and each change is
// synced to a log on disk before the reply is sent.
part access, planning

import calls
import server/backend { Tx, User }
import server/members
import server/saved_state
import server/store
import ../share/delivery { Delivery, max_batches_at_once }
import ../share/tally { Count, Tally }
import ../share/terms { max_pairs, Pairs, Terms }
import ./records { Batch, Order }
import ./roles
import ./roles { Role }

// A form shows the message that follows each `where`.
pub type UserName = Text
  where not it.is_blank() and it.char_count() <= 100, "Enter a name of up to 100 characters."

// The laundry's tables are private to this module. Other code reads them through access.stet, and
// changes them through planning.stet.
pub type State {
  // By user id. Show these to others, and not email addresses.
  pub names: store.Table<Text, UserName> = store.Table(),
  orders: store.Table<Int, Order> = store.Table(),   // by number
  batches: store.Table<Int, Batch> = store.Table(),  // by number
  last_batch_number: Int = 0,
}

pub State is store.Tables

pub const database = saved_state.Database<State>.new()

// Users sign in with an email address that they've shown is theirs. Their session is in a cookie.
pub const store_options: saved_state.Options = saved_state.Options {
  members: members.Options {
    token_transport: :cookie,
    names: :confirmed_emails,
    // So that a manager who leaves can be removed by another.
    top_role: Role.manager.rank(),
  },
}

pub State is saved_state.Stored {
  keeps_members = true
  keeps_jobs = true
  staff_role = Role.manager.rank()  // The lowest rank for an export that takes `Staff`.

  // This runs after every change, whichever mutation, job or sign-up made it. If a rule is broken,
  // nothing is saved. To add a rule, copy one of these, and test it in state.tests.
  fn rules(before: State, after: State, edit tx: saved_state.Tx) {
    // A new table won't compile until it's listed here. Give it a rule, or write `name: _`.
    State { names, orders, batches: _, last_batch_number: _ } = after

    only_own_name = names.all_changes(before.names, (member_id, _, _) => member_id == tx.user_id)
    tx.guard_rule(
      "only a manager can set someone else's name",
      only_own_name or tx.role >= Role.manager.rank(),
    )

    only_planners = may(tx, :plan) or orders.all_changes(before.orders, (_, _, _) => false)
    tx.guard_rule("only a planner can enter or change an order", only_planners)

    orders_stay = orders.all_changes(before.orders, (_, _, order) => order is not none)
    tx.guard_rule("an order is never removed", orders_stay)
  }

  // These are also tested on all of the saved rows, when a new release starts.
  fn invariants(before: State, after: State, edit checks: saved_state.Checks) {
    adds_up = totals_match(before, after, batch => batch.received(), tally => tally.received)
      and totals_match(before, after, batch => batch.unfinished(), tally => tally.unfinished)
    kept_adds_up = checks.keeps_rule("an order's figures are what its batches add up to", adds_up)
    proved require kept_adds_up
  }
}

fn totals_match(
  before: State,
  after: State,
  amount: fn(Batch) -> Int,
  total: fn(Tally) -> Int,
) -> Bool {
  after.batches.totals_match(
    before.batches,
    key: batch => batch.order,
    amount: amount,
    totals: after.orders,
    totals_before: before.orders,
    total: order => total(order.tally),
  )
}

fn State.find_order(self, number: Int) -> Order {
  @orders.get(number) else fail calls.not_found("There's no order {number}.")
}

// Returns the batch's number.
fn State.add_batch(edit self, take batch: Batch) -> Int {
  @last_batch_number += 1
  @batches.insert(@last_batch_number, batch)
  @last_batch_number
}
