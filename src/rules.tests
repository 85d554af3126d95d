// These tests break each rule on purpose. The mutations never do, so nothing else would notice if
// one were weakened or removed.
import ./records { Stage }

fn tx_of(role: Role) -> Tx { saved_state.fake_tx(role.name, Moment.epoch(), role.rank()) }

fn stamp_of(role: Role) -> Stamp { stamp(tx_of(role)) }

// Order 101 has three batches of 30. The first is waiting, the second is washed, and the third has
// been divided, which sent 5 pairs back as batch 4.
fn sample_state() -> State {
  var db = State {}
  terms = Terms { customer: "Harbor", style: "Slim", required: 80, wash_limit: 3 }
  _ = db.enter_order(tx_of(:planner), terms, Delivery { pairs: 90, batch_size: 30 })
  for number in [2, 3] {
    db.start_wash(tx_of(:washer), number)
    db.finish_wash(tx_of(:washer), number)
  }

  db.divide(tx_of(:inspector), 3, Split { passed: 24, rewashed: 5, spoiled: 1 }, "")
  db
}

// Returns the first rule that this edit breaks.
fn broken_rule(role: Role, make_edit: fn(edit State)) -> Text? {
  broken_rule_from(sample_state(), role, make_edit)
}

fn broken_rule_from(before: State, role: Role, make_edit: fn(edit State)) -> Text? {
  var after = copy before, tx = tx_of(role)
  make_edit(edit after)
  saved_state.run_rules(before, after, edit tx)
  tx.broken_rule.map(rule => "{rule.text()}")
}

fn State.edit_order(edit self, change: fn(edit Order)) { _ = @orders.update(101, change) }

fn State.edit_batch(edit self, number: Int, change: fn(edit Batch)) {
  _ = @batches.update(number, change)
}

fn State.set_stage(edit self, number: Int, stage: Stage) {
  @edit_batch(number, batch => { batch.stage = stage })
}

// Divides batch 2 as an inspector would, which makes batch 5.
fn State.divide_second(edit self) {
  @divide(tx_of(:inspector), 2, Split { passed: 20, rewashed: 10, spoiled: 0 }, "")
}

test "only a manager can set someone else's name" {
  expect broken_rule(:washer, db => db.names.put("washer", "Ann")) is none
  expect broken_rule(:manager, db => db.names.put("washer", "Ann")) is none
  expect broken_rule(:planner, db => db.names.put("washer", "Ann"))
    == "only a manager can set someone else's name"
}

test "only a planner can enter or change an order" {
  role = each(Role.all)
  broken = broken_rule(role, db => db.edit_order(order => { order.terms.required = 1 }))
  if role is :planner | :manager {
    expect broken is none
  } else {
    expect broken == "only a planner can enter or change an order"
  }
}

test "an order is never removed" {
  expect broken_rule(:manager, db => db.orders.remove(101)) == "an order is never removed"
}

test "an order's history is only added to, in one's own name" {
  rule = "an order's history is only added to, in one's own name"
  entry = Entry { amendment: :closed, stamp: stamp_of(:planner) }
  expect broken_rule(:planner, db => db.history.put((101, 2), entry)) is none
  expect broken_rule(:manager, db => db.history.put((101, 2), entry)) == rule
  expect broken_rule(:planner, db => db.history.put((101, 1), entry)) == rule
  expect broken_rule(:planner, db => db.history.remove((101, 1))) == rule
}

test "a closed order's terms, figures and batches stay as they are" {
  rule = "a closed order's terms, figures and batches stay as they are"
  var closed = sample_state()
  closed.set_closed(tx_of(:planner), 101, true)
  expect broken_rule_from(closed, :planner, db => db.edit_order(it => { it.terms.required = 1 }))
    == rule
  expect broken_rule_from(closed, :planner, db => db.add_received(101, 1)) == rule
  expect broken_rule_from(closed, :washer, db => db.set_stage(1, :washing(stamp_of(:washer))))
    == rule
  expect broken_rule_from(closed, :planner, db => { _ = db.add_batch(db.find_batch(1)) }) == rule
}

test "a batch is divided only once" {
  rule = "a batch is divided only once"
  expect broken_rule(:manager, db => db.set_stage(3, :washed(stamp_of(:manager)))) == rule
  expect broken_rule(:manager, db => db.batches.remove(3)) == rule
}

test "a batch moves one step at a time, by whoever has that duty" {
  rule = "a batch moves one step at a time, by whoever has that duty"
  expect broken_rule(:washer, db => db.set_stage(1, :washing(stamp_of(:washer)))) is none
  expect broken_rule(:washer, db => db.set_stage(1, :washed(stamp_of(:washer)))) == rule
  expect broken_rule(:washer, db => db.set_stage(1, :washing(stamp_of(:manager)))) == rule
  expect broken_rule(:planner, db => db.set_stage(1, :washing(stamp_of(:planner)))) == rule
  expect broken_rule(:washer, db => db.set_stage(2, :waiting)) == rule
  expect broken_rule(:planner, db => db.batches.remove(each(2, 4))) == rule
  expect broken_rule(:planner, db => db.edit_batch(4, batch => { batch.pairs = 4 })) == rule
  expect broken_rule(:manager, db => db.edit_batch(4, batch => { batch.wash = 3 })) == rule
  expect broken_rule(:planner, db => db.edit_batch(1, batch => { batch.made_at += 1s })) == rule
  expect broken_rule(:inspector, db => db.divide_second()) is none
  expect broken_rule(each(Role.washer, Role.manager), db => db.divide_second()) == rule
}

test "pairs that go back form one new batch, with their wash count" {
  broken = broken_rule(:inspector, db => {
    db.divide_second()
    match each(0..4) {
      0 => db.edit_batch(5, batch => { batch.wash = 3 })
      1 => db.edit_batch(5, batch => { batch.pairs = 9 })
      2 => db.batches.remove(5)
      else => { _ = db.add_batch(db.find_batch(5)) }
    }
  })

  expect broken == "pairs that go back form one new batch, with their wash count"
}

// Receives ten more pairs, and saves their batch under this number.
fn State.receive_as(edit self, number: Int) {
  @receive(tx_of(:planner), 101, Delivery { pairs: 10, batch_size: 10 })
  batch = @find_batch(@last_batch_number)
  @batches.remove(@last_batch_number)
  @batches.insert(number, batch)
}

test "a batch's number is never used twice" {
  rule = "a batch's number is never used twice"
  var removed = sample_state()
  removed.recount(tx_of(:planner), 1, 0)
  expect broken_rule_from(removed, :planner, db => db.receive_as(5)) is none
  expect broken_rule_from(removed, :planner, db => db.receive_as(1)) == rule
  expect broken_rule(:manager, db => { db.last_batch_number -= 1 }) == rule
}

test "no batch's number is above the last one given out" {
  expect broken_rule(:planner, db => db.receive_as(6))
    == "no batch's number is above the last one given out"
}

test "an order's figures are what its batches add up to" {
  wrong = each(
    Tally { received: 91, passed: 24, spoiled: 1, unfinished: 66 },
    Tally { received: 90, passed: 25, spoiled: 0, unfinished: 65 },
    Tally { received: 90, passed: 24, spoiled: 2, unfinished: 64 },
  )
  expect broken_rule(:planner, db => db.edit_order(order => { order.tally = wrong }))
    == "an order's figures are what its batches add up to"
}

test "no batch goes beyond its wash limit" {
  rule = "no batch goes beyond its wash limit"
  expect broken_rule(:planner, db => db.edit_order(order => { order.highest_wash = 1 })) == rule

  // Batch 4 goes back for a third wash, which the order doesn't record.
  var before = sample_state()
  before.set_stage(4, :washed(stamp_of(:washer)))
  broken = broken_rule_from(before, :inspector, db => {
    db.divide(tx_of(:inspector), 4, Split { passed: 0, rewashed: 5, spoiled: 0 }, "")
    db.edit_order(order => { order.highest_wash = 2 })
  })

  expect broken == rule
}
