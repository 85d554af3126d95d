// These tests break each rule on purpose. The mutations never do, so nothing else would notice if
// one were weakened or removed.

fn tx_of(role: Role) -> Tx { saved_state.fake_tx(role.name, Moment.epoch(), role.rank()) }

fn stamp_of(role: Role) -> Stamp { stamp(tx_of(role)) }

fn first_terms() -> Terms {
  Terms { customer: "Harbor", style: "Slim", required: 80, wash_limit: 3 }
}

// Order 101 has three batches of 30. The first is waiting, the second is washed, and the third has
// been divided, which sent 5 pairs back as batch 4.
fn sample_state() -> State {
  var db = State {}
  _ = db.enter_order(tx_of(:planner), first_terms(), Delivery { pairs: 90, batch_size: 30 })
  for number in [2, 3] {
    _ = db.start_wash(tx_of(:washer), number)
    _ = db.finish_wash(tx_of(:washer), number)
  }

  db.divide(tx_of(:inspector), 3, Counts { passed: 24, rewashed: 5, spoiled: 1 }, "", true)
  db
}

// Returns the first rule that this edit breaks.
fn broken_rule(role: Role, make_edit: fn(edit State)) -> Text? {
  broken_rule_from(sample_state(), role, make_edit)
}

fn broken_rule_from(before: State, role: Role, make_edit: fn(edit State)) -> Text? {
  var after = copy before, tx = tx_of(role)
  make_edit(edit after)
  saved_state.run_rules(before, after, edit tx)
  tx.broken_rule.map(rule => "{rule.text()}")
}

fn State.edit_order(edit self, change: fn(edit Order)) { _ = @orders.update(101, change) }

fn State.require_only(edit self, pairs: Pairs) {
  @edit_order(order => { order.terms.required = pairs })
}

fn State.edit_batch(edit self, number: Int, change: fn(edit Batch)) {
  _ = @batches.update(number, change)
}

fn State.set_stage(edit self, number: Int, stage: Stage) {
  @edit_batch(number, batch => { batch.stage = stage })
}

// Divides batch 2 as an inspector would, which makes batch 5.
fn State.divide_second(edit self) {
  @divide(tx_of(:inspector), 2, Counts { passed: 20, rewashed: 10, spoiled: 0 }, "", true)
}

test "only a manager can set someone else's name" {
  expect broken_rule(:washer, db => db.names.put("washer", "Ann")) is none
  expect broken_rule(:manager, db => db.names.put("washer", "Ann")) is none
  expect broken_rule(:planner, db => db.names.put("washer", "Ann"))
    == "only a manager can set someone else's name"
}

test "only a manager can change a name, even one's own" {
  role = each(Role.all)
  var before = sample_state()
  before.names.put(role.name, "Ann")
  broken = broken_rule_from(before, role, db => {
    if each(true, false) { db.names.put(role.name, "Amy") } else { db.names.remove(role.name) }
  })

  if role == :manager {
    expect broken is none
  } else {
    expect broken == "only a manager can change a name"
  }
}

test "only a planner can enter or change an order" {
  role = each(Role.all)
  broken = broken_rule(role, db => {
    db.require_only(1)
    db.record(tx_of(role), 101, :revised(first_terms(), db.find_order(101).terms))
  })

  if role is :planner | :manager {
    expect broken is none
  } else {
    expect broken == "only a planner can enter or change an order"
  }
}

test "an order is never removed" {
  expect broken_rule(:manager, db => db.orders.remove(101)) == "an order is never removed"
}

test "an order's history is only added to, in one's own name" {
  rule = "an order's history is only added to, in one's own name"
  entry = Entry { amendment: :closed, stamp: stamp_of(:planner) }
  expect broken_rule(:planner, db => db.set_closed(tx_of(:planner), 101, true)) is none
  expect broken_rule(:manager, db => db.history.put((101, 2), entry)) == rule
  expect broken_rule(:planner, db => db.history.put((101, 1), entry)) == rule
  expect broken_rule(:planner, db => db.history.remove((101, 1))) == rule
}

test "a closed order's terms, figures and batches stay as they are" {
  rule = "a closed order's terms, figures and batches stay as they are"
  var closed = sample_state()
  closed.set_closed(tx_of(:planner), 101, true)
  expect broken_rule_from(closed, :planner, db => db.edit_order(it => { it.terms.required = 1 }))
    == rule
  expect broken_rule_from(closed, :planner, db => db.add_received(101, 1)) == rule
  expect broken_rule_from(closed, :washer, db => db.set_stage(1, :washing(stamp_of(:washer))))
    == rule
  expect broken_rule_from(closed, :planner, db => { _ = db.add_batch(db.find_batch(1)) }) == rule
}

test "a batch is divided only once" {
  rule = "a batch is divided only once"
  expect broken_rule(:manager, db => db.set_stage(3, :washed(stamp_of(:manager)))) == rule
  expect broken_rule(:manager, db => db.batches.remove(3)) == rule
}

test "a batch moves one step at a time, by whoever has that duty" {
  rule = "a batch moves one step at a time, by whoever has that duty"
  expect broken_rule(:washer, db => db.set_stage(1, :washing(stamp_of(:washer)))) is none
  expect broken_rule(:washer, db => db.set_stage(1, :washed(stamp_of(:washer)))) == rule
  expect broken_rule(:washer, db => db.set_stage(1, :washing(stamp_of(:manager)))) == rule
  expect broken_rule(:planner, db => db.set_stage(1, :washing(stamp_of(:planner)))) == rule
  expect broken_rule(:washer, db => db.set_stage(2, :waiting)) == rule
  expect broken_rule(:planner, db => db.batches.remove(each(2, 4))) == rule
  expect broken_rule(:planner, db => db.edit_batch(4, batch => { batch.pairs = 4 })) == rule
  expect broken_rule(:manager, db => db.edit_batch(4, batch => { batch.wash = 3 })) == rule
  expect broken_rule(:planner, db => db.edit_batch(1, batch => { batch.queued_at += 1s })) == rule
  expect broken_rule(:inspector, db => db.divide_second()) is none
  expect broken_rule(each(Role.washer, Role.manager), db => db.divide_second()) == rule
}

test "only a planner changes a washed batch's count, on its first wash, and nothing else with it" {
  rule = "a batch moves one step at a time, by whoever has that duty"
  expect broken_rule(:planner, db => db.recount(tx_of(:planner), 2, 28)) is none
  expect broken_rule(:inspector, db => db.edit_batch(2, batch => { batch.pairs = 28 })) == rule
  restamped = broken_rule(:manager, db => {
    db.recount(tx_of(:manager), 2, 28)
    db.set_stage(2, :washed(stamp_of(:manager)))
  })

  expect restamped == rule

  // Batch 1 is in a machine, and batch 4 has had its rewash.
  var later = sample_state()
  later.set_stage(1, :washing(stamp_of(:washer)))
  later.set_stage(4, :washed(stamp_of(:washer)))
  expect broken_rule_from(later, :planner, db => db.edit_batch(each(1, 4), it => { it.pairs = 4 }))
    == rule
}

test "pairs that go back form one new batch, with their wash count" {
  broken = broken_rule(:inspector, db => {
    db.divide_second()
    match each(0..4) {
      0 => db.edit_batch(5, batch => { batch.wash = 3 })
      1 => db.edit_batch(5, batch => { batch.pairs = 9 })
      2 => db.batches.remove(5)
      else => { _ = db.add_batch(db.find_batch(5)) }
    }
  })

  expect broken == "pairs that go back form one new batch, with their wash count"
}

// Receives ten more pairs, and saves their batch under this number.
fn State.receive_as(edit self, number: Int) {
  @receive(tx_of(:planner), 101, Delivery { pairs: 10, batch_size: 10 })
  batch = @find_batch(@last_batch_number)
  @batches.remove(@last_batch_number)
  @batches.insert(number, batch)
}

test "a batch's number is never used twice" {
  rule = "a batch's number is never used twice"
  var removed = sample_state()
  removed.recount(tx_of(:planner), 1, 0)
  expect broken_rule_from(removed, :planner, db => db.receive_as(5)) is none
  expect broken_rule_from(removed, :planner, db => db.receive_as(1)) == rule
  expect broken_rule(:manager, db => { db.last_batch_number -= 1 }) == rule
}

test "no batch's number is above the last one given out" {
  expect broken_rule(:planner, db => db.receive_as(6))
    == "no batch's number is above the last one given out"
}

test "an order's figures are what its batches add up to" {
  wrong = each(
    Tally { received: 91, passed: 24, spoiled: 1, unfinished: 66 },
    Tally { received: 90, passed: 25, spoiled: 0, unfinished: 65 },
    Tally { received: 90, passed: 24, spoiled: 2, unfinished: 64 },
  )
  broken = broken_rule(:planner, db => {
    db.edit_order(order => { order.tally = wrong })
    if wrong.received == 91 { db.record(tx_of(:planner), 101, :received(1)) }
  })

  expect broken == "an order's figures are what its batches add up to"
}

test "no batch goes beyond its wash limit" {
  rule = "no batch goes beyond its wash limit"
  expect broken_rule(:planner, db => db.edit_order(order => { order.highest_wash = 1 })) == rule

  // Batch 4 goes back for a third wash, which the order doesn't record.
  var before = sample_state()
  before.set_stage(4, :washed(stamp_of(:washer)))
  broken = broken_rule_from(before, :inspector, db => {
    db.divide(tx_of(:inspector), 4, Counts { passed: 0, rewashed: 5, spoiled: 0 }, "", true)
    db.edit_order(order => { order.highest_wash = 2 })
  })

  expect broken == rule
}

// ## What the history tells

const history_rule = "each of a planner's changes adds a line that tells what changed"

type Change = enter | receive | revise | recount | remove | close | reopen

// Order 101 is open and 102, which has batch 5, is closed.
fn two_orders() -> State {
  var db = sample_state()
  _ = db.enter_order(tx_of(:planner), first_terms(), Delivery { pairs: 10, batch_size: 10 })
  db.set_closed(tx_of(:planner), 102, true)
  db
}

// Returns the key of the line that the change adds.
fn State.make(edit self, change: Change) -> (Int, Int) {
  (tx, delivery) = (tx_of(:planner), Delivery { pairs: 10, batch_size: 6 })
  match change {
    :enter => return (@enter_order(tx, first_terms(), delivery), 1)
    :receive => @receive(tx, 101, delivery)
    :revise => @revise(tx, 101, Terms { ..first_terms(), required: 1 })
    :recount => @recount(tx, 1, 40)
    :remove => @recount(tx, 1, 0)
    :close => @set_closed(tx, 101, true)
    :reopen => {
      @set_closed(tx, 102, false)
      return (102, 3)
    }
  }

  (101, 2)
}

fn line_for(change: Change) -> Amendment {
  match change {
    :enter => :entered(10)
    :receive => :received(10)
    :revise => :revised(first_terms(), Terms { ..first_terms(), required: 1 })
    :recount => :recounted(1, 30, 40)
    :remove => :recounted(1, 30, 0)
    :close => :closed
    :reopen => :reopened
  }
}

test "a planner's change can't go without a line" {
  broken = broken_rule_from(two_orders(), :planner, db => {
    key = db.make(each(Change.all))
    db.history.remove(key)
    if each(true, false) {
      _ = db.orders.update(key.0, order => { order.revision -= 1 })
    }
  })

  expect broken == history_rule
}

test "only the line that tells a change will do for it" {
  near_misses: List<Amendment> = [
    :entered(11),
    :received(11),
    :revised(first_terms(), Terms { ..first_terms(), required: 2 }),
    :revised(Terms { ..first_terms(), required: 2 }, Terms { ..first_terms(), required: 1 }),
    :recounted(2, 30, 40),
    :recounted(1, 31, 41),
    :recounted(1, 30, 41),
  ]
  change = each(Change.all)
  for line in Change.all.map(line_for) + near_misses {
    broken = broken_rule_from(two_orders(), :planner, db => {
      key = db.make(change)
      _ = db.history.update(key, entry => { entry.amendment = line })
    })

    if line == line_for(change) { expect broken is none } else { expect broken == history_rule }
  }
}

test "a line can't hide a second change" {
  broken = broken_rule_from(two_orders(), :planner, db => {
    _ = db.make(each(Change.receive, Change.revise, Change.recount, Change.close))
    db.require_only(2)
  })

  expect broken == history_rule
}

test "a line isn't added where nothing has changed" {
  line = line_for(each(Change.all))
  entry = Entry { amendment: line, stamp: stamp_of(:planner) }
  expect broken_rule(:planner, db => db.record(tx_of(:planner), 101, line)) == history_rule
  expect broken_rule(:planner, db => db.history.put((101, 2), entry)) == history_rule
}

test "pairs aren't moved between batches without a line" {
  broken = broken_rule(:planner, db => {
    db.edit_batch(1, batch => { batch.pairs = 15 })
    _ = db.add_batch(db.find_batch(1))
  })

  expect broken == history_rule
}

// ## Combining and splitting

// Splits batch 4, of 5 pairs on their second wash, into batches 5 and 6.
fn State.split_rewash(edit self, role: Role) {
  _ = @split(tx_of(role), Chosen { number: 4, pairs: 5 }, 3)
}

test "a batch is only replaced while it waits, by whoever has that duty, and for good" {
  rule = "a batch moves one step at a time, by whoever has that duty"
  role = each(Role.washer, Role.planner, Role.manager)
  expect broken_rule(role, db => db.split_rewash(role)) is none
  by_them = Stage.replaced(Replacement { first: 5, last: 6, stamp: stamp_of(role) })
  by_inspector = Stage.replaced(Replacement { first: 5, last: 6, stamp: stamp_of(:inspector) })
  expect broken_rule(role, db => db.set_stage(2, by_them)) == rule
  expect broken_rule(role, db => db.set_stage(4, by_inspector)) == rule
  expect broken_rule(:inspector, db => db.set_stage(4, by_inspector)) == rule

  var later = sample_state()
  later.split_rewash(role)
  expect broken_rule_from(later, role, db => db.set_stage(4, :waiting)) == rule
  expect broken_rule_from(later, role, db => db.batches.remove(4)) == rule
  expect broken_rule_from(later, :inspector, db => { _ = db.add_batch(db.find_batch(5)) }) == rule
}

test "pairs that are combined or split keep their order and their wash" {
  broken = broken_rule(:washer, db => {
    db.split_rewash(:washer)
    match each(0..8) {
      0 => db.edit_batch(6, batch => { batch.wash = 1 })
      1 => {
        for number in [5, 6] {
          db.edit_batch(number, batch => { batch.wash = 1 })
        }
      }
      2 => db.edit_batch(6, batch => { batch.order = 102 })
      3 => db.edit_batch(6, batch => { batch.replaces = [1] })
      4 => db.set_stage(4, :waiting)
      5 => db.set_stage(1, db.find_batch(4).stage)
      6 => db.history.remove((101, 2))
      else => { _ = db.add_batch(db.find_batch(6)) }
    }
  })

  expect broken == "pairs that are combined or split keep their order and their wash"
}

test "a split can't lose a pair, even if its order's figures follow" {
  figures_follow = each(true, false)
  broken = broken_rule(:planner, db => {
    _ = db.split(tx_of(:planner), Chosen { number: 1, pairs: 30 }, 20)
    db.edit_batch(6, batch => { batch.pairs = 9 })
    if figures_follow { db.add_received(101, -1) }
  })

  if figures_follow {
    expect broken == history_rule
  } else {
    expect broken == "an order's figures are what its batches add up to"
  }
}

// ## Running a batch again

// Batch 1 is in a machine.
fn first_started() -> State {
  var db = sample_state()
  _ = db.start_wash(tx_of(:washer), 1)
  db
}

test "a batch is only run again in its machine, by a washer, and with nothing else changed" {
  rule = "a batch moves one step at a time, by whoever has that duty"
  (washer, other) = (stamp_of(:washer), stamp_of(:manager))
  expect broken_rule_from(first_started(), :washer, db => { _ = db.run_again(tx_of(:washer), 1) })
    is none
  broken = broken_rule_from(first_started(), :washer, db => {
    _ = db.run_again(tx_of(:washer), 1)
    batch = db.find_batch(1)
    db.batches.put(
      1,
      each(
        Batch { ..batch, pairs: 29 },
        Batch { ..batch, wash: 3, reruns: [washer, washer] },
        Batch { ..batch, reruns: [other] },
        Batch { ..batch, stage: :washing(other) },
        Batch { ..batch, stage: :waiting },
        Batch { ..batch, queued_at: batch.queued_at + 1s },
        Batch { ..batch, notes_from: [3] },
      ),
    )
  })

  expect broken == rule
  for (before, role) in [(sample_state(), Role.washer), (first_started(), Role.planner)] {
    stamp = stamp_of(role)
    rerun = Batch { ..before.find_batch(1), wash: 2, stage: :washing(stamp), reruns: [stamp] }
    expect broken_rule_from(before, role, db => db.batches.put(1, rerun)) == rule
  }
}

test "the record of who ran a batch again isn't rewritten, undone or given to a new batch" {
  var later = first_started()
  _ = later.run_again(tx_of(:washer), 1)
  put_back = Batch { ..later.find_batch(1), stage: :waiting }
  broken = broken_rule_from(later, :manager, db => match each(0..3) {
    0 => db.batches.put(1, Batch { ..put_back, reruns: [stamp_of(:manager)] })
    1 => db.batches.put(1, Batch { ..put_back, wash: 1, reruns: [] })
    else => { _ = db.add_batch(put_back) }
  })

  expect broken == "a batch moves one step at a time, by whoever has that duty"
}

test "a batch isn't run again for a wash that its order doesn't record" {
  var before = sample_state()
  _ = before.start_wash(tx_of(:washer), 4)
  broken = broken_rule_from(before, :washer, db => {
    _ = db.run_again(tx_of(:washer), 4)
    db.edit_order(order => { order.highest_wash = 2 })
  })

  expect broken == "no batch goes beyond its wash limit"
}
