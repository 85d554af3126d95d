// These tests break each rule in `State.rules` on purpose. The mutations never do, so nothing else
// would notice if a rule were weakened or removed. The same works for a rule that you add.

fn tx_of(role: Role) -> Tx { saved_state.fake_tx(role.name, Moment.epoch(), role.rank()) }

// Returns the rule that this edit breaks, starting from a State that has one order.
fn broken_rule(role: Role, make_edit: fn(edit State)) -> Text? {
  var before = State {}
  terms = Terms { customer: "Harbor", style: "Slim", required: 90, wash_limit: 2 }
  _ = before.enter_order(tx_of(:planner), terms, Delivery { pairs: 100, batch_size: 60 })
  var after = copy before, tx = tx_of(role)
  make_edit(edit after)
  saved_state.run_rules(before, after, edit tx)
  tx.broken_rule.map(rule => "{rule.text()}")
}

test "only a manager can set someone else's name" {
  expect broken_rule(:washer, db => db.names.put("washer", "Ann")) is none
  expect broken_rule(:manager, db => db.names.put("washer", "Ann")) is none
  expect broken_rule(:planner, db => db.names.put("washer", "Ann"))
    == "only a manager can set someone else's name"
}

test "only a planner can enter or change an order" {
  role = each(Role.all)
  broken = broken_rule(role, db => {
    _ = db.orders.update(101, order => { order.terms.required = 1 })
  })

  if role is :planner | :manager {
    expect broken is none
  } else {
    expect broken == "only a planner can enter or change an order"
  }
}

test "an order is never removed" {
  expect broken_rule(:manager, db => db.orders.remove(101)) == "an order is never removed"
}

test "an order's figures are what its batches add up to" {
  rule = "an order's figures are what its batches add up to"
  expect broken_rule(:planner, db => db.batches.remove(1)) == rule
  expect broken_rule(:planner, db => {
    _ = db.batches.update(1, batch => { batch.pairs = 59 })
  }) == rule

  expect broken_rule(:planner, db => {
    _ = db.batches.update(1, batch => { batch.order = 102 })
  }) == rule
}
