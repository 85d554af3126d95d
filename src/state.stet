// What the server saves, and the rules that it follows. Rows are held in memory, and each change is
// synced to a log on disk before the reply is sent.
part access, planning

import calls
import server/backend { Tx, User }
import server/members
import server/saved_state
import server/store
import ../share/tally { Tally }
import ../share/terms { Pairs, Terms }
import ./roles
import ./roles { Role }

// A form shows the message that follows each `where`.
pub type UserName = Text
  where not it.is_blank() and it.char_count() <= 100, "Enter a name of up to 100 characters."

pub data Order { terms: Terms, tally: Tally = Tally {} }

// The laundry's tables are private to this module. Other code reads them through access.stet, and
// changes them through planning.stet.
pub type State {
  // By user id. Show these to others, and not email addresses.
  pub names: store.Table<Text, UserName> = store.Table(),
  orders: store.Table<Int, Order> = store.Table(),  // by number
}

pub State is store.Tables

pub const database = saved_state.Database<State>.new()

// Users sign in with an email address that they've shown is theirs. Their session is in a cookie.
pub const store_options: saved_state.Options = saved_state.Options {
  members: members.Options {
    token_transport: :cookie,
    names: :confirmed_emails,
    // So that a manager who leaves can be removed by another.
    top_role: Role.manager.rank(),
  },
}

pub State is saved_state.Stored {
  keeps_members = true
  keeps_jobs = true
  staff_role = Role.manager.rank()  // The lowest rank for an export that takes `Staff`.

  // This runs after every change, whichever mutation, job or sign-up made it. If a rule is broken,
  // nothing is saved. To add a rule, copy one of these, and test it in state.tests.
  fn rules(before: State, after: State, edit tx: saved_state.Tx) {
    // A new table won't compile until it's listed here. Give it a rule, or write `name: _`.
    State { names, orders } = after

    only_own_name = names.all_changes(before.names, (member_id, _, _) => member_id == tx.user_id)
    tx.guard_rule(
      "only a manager can set someone else's name",
      only_own_name or tx.role >= Role.manager.rank(),
    )

    only_planners = may(tx, :plan) or orders.all_changes(before.orders, (_, _, _) => false)
    tx.guard_rule("only a planner can enter or change an order", only_planners)

    orders_stay = orders.all_changes(before.orders, (_, _, order) => order is not none)
    tx.guard_rule("an order is never removed", orders_stay)
  }
}
