// What the server saves. rules.stet has the rules that it follows. Rows are held in memory, and
// each change is synced to a log on disk before the reply is sent.
part access, floor_work, outcomes, planning, regroup, rules

import calls
import server/backend { Tx, User }
import server/members
import server/saved_state
import server/store
import ../share/amendment { Amendment }
import ../share/counts { Counts, counts_refused, needs_confirming, Note }
import ../share/delivery { Delivery, max_batches_at_once }
import ../share/regrouping {
  batch_changed, Chosen, max_combined, name_each, name_run, numbers_in, Regrouping,
}
import ../share/tally { Count, Tally }
import ../share/terms { max_pairs, Pairs, Terms }
import ./records { Batch, Division, Entry, Order, Replacement, Stage, Stamp }
import ./roles
import ./roles { Role }

// A form shows the message that follows each `where`.
pub type UserName = Text
  where not it.is_blank() and it.char_count() <= 100, "Enter a name of up to 100 characters."

// The laundry's tables are private to this module. Other code reads them through access.stet, and
// changes them through planning.stet, floor_work.stet and regroup.stet.
pub type State {
  // By user id. Show these to others, and not email addresses.
  pub names: store.Table<Text, UserName> = store.Table(),
  orders: store.Table<Int, Order, store.InMemory, OrderIndexes> = store.Table(),   // by number
  batches: store.Table<Int, Batch, store.InMemory, BatchIndexes> = store.Table(),  // by number
  last_batch_number: Int = 0,
  history: store.Table<(Int, Int), Entry> = store.Table(),  // by order and revision
}

pub State is store.Tables

pub data OrderIndexes { is_open: store.Index<Bool> }

pub OrderIndexes is store.Indexes<Int, Order> {
  fn add_keys(edit self, _number: Int, order: Order) {
    if not order.is_closed { @is_open.add(true) }
  }
}

pub data BatchIndexes { order: store.Index<Int> }

pub BatchIndexes is store.Indexes<Int, Batch> {
  fn add_keys(edit self, _number: Int, batch: Batch) { @order.add(batch.order) }
}

pub const database = saved_state.Database<State>.new()

// Users sign in with an email address that they've shown is theirs. Their session is in a cookie.
pub const store_options: saved_state.Options = saved_state.Options {
  members: members.Options {
    token_transport: :cookie,
    names: :confirmed_emails,
    // So that a manager who leaves can be removed by another.
    top_role: Role.manager.rank(),
  },
}

fn State.find_order(self, number: Int) -> Order {
  @orders.get(number) else fail calls.not_found("There's no order {number}.")
}

fn State.find_open_order(self, number: Int) -> Order {
  order = @find_order(number)
  if order.is_closed {
    fail calls.invalid("Order {number} has been closed. A planner can reopen it.")
  }

  order
}

// A batch that can be worked on, since its order is open.
fn State.find_open_batch(self, number: Int) -> Batch {
  batch = @find_batch(number)
  _ = @find_open_order(batch.order)
  batch
}

fn State.find_batch(self, number: Int) -> Batch {
  @batches.get(number) else fail calls.not_found("There's no batch {number}.")
}

pub fn State.name_of(self, user_id: Str) -> Text { @names.get(user_id) else "" }

fn stamp(tx: Tx) -> Stamp {
  // The rules compare each stamp with this one, so they wouldn't notice if it were wrong.
  claim result.by == tx.user_id and result.at == tx.now

  Stamp { by: tx.user_id, at: tx.now }
}

// Returns the batch's number.
fn State.add_batch(edit self, take batch: Batch) -> Int {
  @last_batch_number += 1
  @batches.insert(@last_batch_number, batch)
  @last_batch_number
}
