// Who may see and do what. State's tables are private, so queries get their rows from here, and
// every change begins with `permit`.
part of state

pub table Duty | refusal: Str {
  plan         | "Only a planner can enter or change an order."
  wash         | "Only a washer can start or finish a wash."
  inspect      | "Only an inspector can divide a batch."
  regroup      | "Only a washer or a planner can combine or split batches."
}

table has_duty(role: Role, duty: Duty) -> Bool {
  :manager            | _        => true
  :planner            | :plan    => true
  :washer             | :wash    => true
  :inspector          | :inspect => true
  :washer or :planner | :regroup => true
  _                   | _        => false
}

// NOTES.md's table of the people, by the ranks that accounts are saved with. Any other has no duty.
claim every rank: Int {
  has_duty(roles.with_rank(rank), :wash) == (rank == 10 or rank == 50)
    and has_duty(roles.with_rank(rank), :inspect) == (rank == 20 or rank == 50)
    and has_duty(roles.with_rank(rank), :plan) == (rank == 30 or rank == 50)
    and has_duty(roles.with_rank(rank), :regroup) == (rank == 10 or rank == 30 or rank == 50)
}

// Someone who has only just joined can change nothing.
claim every duty: Duty { not has_duty(:newcomer, duty) }

// Only a manager can both wash a batch and pass it.
claim every role: Role {
  role == :manager or not (has_duty(role, :wash) and has_duty(role, :inspect))
}

fn may(tx: Tx, duty: Duty) -> Bool {
  // The rules and the changes both ask this, so a slip here would get past them both.
  claim result
    == (tx.role == 50
      or (duty, tx.role) is (:wash, 10) | (:inspect, 20) | (:plan, 30) | (:regroup, 10 | 30))

  has_duty(roles.with_rank(tx.role), duty)
}

fn permit(tx: Tx, duty: Duty) {
  if not may(tx, duty) { fail calls.forbidden(duty.refusal) }
}

// The page offers only these, so it doesn't test roles itself.
pub fn duties_of(user: User) -> List<Duty> {
  claim every duty: Duty {
    result.has(duty) == has_duty(roles.with_rank(user.role), duty)
  }

  Duty.all.filter(duty => has_duty(roles.with_rank(user.role), duty))
}

// Someone who works at the laundry. Only this module can make one, so a query can't skip the test.
pub check Viewer { role: Role }

pub fn as_viewer(user: User) -> Viewer {
  claim succeeds == (roles.with_rank(user.role) != :newcomer)

  role = roles.with_rank(user.role)
  if role == :newcomer {
    fail calls.forbidden("You've joined. Now ask a manager to give you a role.")
  }

  Viewer { role }
}

// Each order with its number, oldest first.
pub fn State.all_orders(self, _viewer: Viewer) -> List<(Int, Order)> { @orders.all().to_list() }

pub fn State.open_orders(self, _viewer: Viewer) -> List<(Int, Order)> {
  claim every (number, order) in result { @order_row(number) == order and not order.is_closed }
  claim every number: Int {
    if @open_order_row(number) is some(order) { result.has((number, order)) }
  }

  claim every i in 1..result.size { result[i - 1].0 < result[i].0 }

  @orders.all_with_key(it => it.is_open, true).to_list()
}

// An order's batches with their numbers, oldest first.
pub fn State.batches_of(self, _viewer: Viewer, order: Int) -> List<(Int, Batch)> {
  claim every (number, batch) in result { @batch_row(number) == batch and batch.order == order }
  claim every number: Int {
    if @batch_row(number) is some(batch) and batch.order == order { result.has((number, batch)) }
  }

  claim every i in 1..result.size { result[i - 1].0 < result[i].0 }

  @batches.all_with_key(it => it.order, order).to_list()
}

pub fn State.batch(self, _viewer: Viewer, number: Int) -> Batch { @find_batch(number) }

pub fn State.has_batch(self, _viewer: Viewer, number: Int) -> Bool { @batches.has(number) }

pub fn State.order(self, _viewer: Viewer, number: Int) -> Order { @find_order(number) }

// Newest first.
pub fn State.history_of(self, _viewer: Viewer, order: Int) -> List<Entry> {
  @history.all().under(order).reversed().values()
}
