// These tests break each rule on purpose. The mutations never do, so nothing else would notice if
// one were weakened or removed.
import ./records { Stage }

fn tx_of(role: Role) -> Tx { saved_state.fake_tx(role.name, Moment.epoch(), role.rank()) }

// Returns the rule that this edit breaks, starting from a State that has one order.
fn broken_rule(role: Role, make_edit: fn(edit State)) -> Text? {
  var before = State {}
  terms = Terms { customer: "Harbor", style: "Slim", required: 90, wash_limit: 2 }
  _ = before.enter_order(tx_of(:planner), terms, Delivery { pairs: 100, batch_size: 60 })
  var after = copy before, tx = tx_of(role)
  make_edit(edit after)
  saved_state.run_rules(before, after, edit tx)
  tx.broken_rule.map(rule => "{rule.text()}")
}

test "only a manager can set someone else's name" {
  expect broken_rule(:washer, db => db.names.put("washer", "Ann")) is none
  expect broken_rule(:manager, db => db.names.put("washer", "Ann")) is none
  expect broken_rule(:planner, db => db.names.put("washer", "Ann"))
    == "only a manager can set someone else's name"
}

test "only a planner can enter or change an order" {
  role = each(Role.all)
  broken = broken_rule(role, db => {
    _ = db.orders.update(101, order => { order.terms.required = 1 })
  })

  if role is :planner | :manager {
    expect broken is none
  } else {
    expect broken == "only a planner can enter or change an order"
  }
}

test "an order is never removed" {
  expect broken_rule(:manager, db => db.orders.remove(101)) == "an order is never removed"
}

test "an order's figures are what its batches add up to" {
  wrong =
    each(Tally { received: 99, unfinished: 99 }, Tally { received: 100, passed: 1, unfinished: 99 })
  expect broken_rule(:planner, db => {
    _ = db.orders.update(101, order => { order.tally = wrong })
  }) == "an order's figures are what its batches add up to"
}

fn set_stage(edit db: State, number: Int, stage: Stage) {
  _ = db.batches.update(number, batch => { batch.stage = stage })
}

fn stamp_of(role: Role) -> Stamp { stamp(tx_of(role)) }

test "a batch moves one step at a time, by whoever has that duty" {
  rule = "a batch moves one step at a time, by whoever has that duty"
  expect broken_rule(:washer, db => set_stage(edit db, 1, :washing(stamp_of(:washer)))) is none
  expect broken_rule(:washer, db => set_stage(edit db, 1, :washed(stamp_of(:washer)))) == rule
  expect broken_rule(:washer, db => set_stage(edit db, 1, :washing(stamp_of(:manager)))) == rule
  expect broken_rule(:planner, db => set_stage(edit db, 1, :washing(stamp_of(:planner)))) == rule
}
