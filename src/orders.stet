// The orders, as the page reads and changes them.
import calls { Edit, Seen }
import server/backend { Tx, User }
import ../share/amendment { Amendment }
import ../share/delivery { Delivery }
import ../share/shown_batch { ShownBatch, Signature }
import ../share/tally { Count }
import ../share/terms { Terms }
import ./ranking
import ./ranking { Summary }
import ./roles
import ./shown
import ./state { as_viewer, State }

// Whether this has each open order once, as it's saved, and in the right order.
pub spec fn is_board(listed: [Summary], db: State) -> Bool {
  are_open = every order in listed {
    db.open_order_row(order.number) is some(saved) and shown.is_summary_of(order, saved)
  }

  none_missing = every number: Int {
    if db.open_order_row(number) is not none {
      any order in listed { order.number == number }
    }
  }

  none_twice = listed.all_distinct(order => order.number)
  are_open and none_missing and none_twice and ranking.is_ranked(listed)
}

export query board(user: User, db: State) -> List<Summary> {
  claim succeeds == (roles.with_rank(user.role) != :newcomer)
  claim if succeeds { is_board(result, db) }

  orders = db.open_orders(as_viewer(user))
  ranking.tightest_first(orders.map(((number, order)) => shown.summary(number, order)))
}

// How many of the open orders can no longer be filled.
export query short_count(user: User, db: State) -> Int {
  claim succeeds == (roles.with_rank(user.role) != :newcomer)
  claim if succeeds {
    result == board(user, db).count(it => it.tally.passed + it.tally.unfinished < it.terms.required)
  }

  // No saved order that's open can be short without a warning.
  claim every number: Int {
    if succeeds
        and db.open_order_row(number) is some(order)
        and order.tally.received - order.tally.spoiled < order.terms.required {
      result > 0
    }
  }

  board(user, db).count(order => order.tally.standing(order.terms.required) == :short)
}

pub data HistoryLine { amendment: Amendment, signature: Signature }
pub data WholeOrder { summary: Summary, batches: List<ShownBatch>, history: List<HistoryLine> }

export query one(user: User, db: State, number: Int) -> WholeOrder {
  claim if succeeds {
    result.summary.number == number
      and db.order_row(number) is some(saved)
      and shown.is_summary_of(result.summary, saved)
  }

  viewer = as_viewer(user)
  WholeOrder {
    summary: shown.summary(number, db.order(viewer, number)),
    batches: shown.batches_of(db, viewer, number),
    history: db.history_of(viewer, number).map(entry => HistoryLine {
      amendment: entry.amendment,
      signature: shown.signature(db, entry.stamp),
    }),
  }
}

pub data NewOrder { terms: Terms, delivery: Delivery }

// Returns the new order's number.
export mutation enter(edit db: State, edit tx: Tx, order: NewOrder) -> Int {
  claim if succeeds {
    db.has_entered(old db, old tx, result, order.terms, order.delivery)
  }

  db.enter_order(tx, order.terms, order.delivery)
}

export mutation receive(edit db: State, edit tx: Tx, number: Int, delivery: Delivery) {
  claim if succeeds { db.has_received(old db, old tx, number, delivery) }

  db.receive(tx, number, delivery)
}

export mutation revise(
  user: User,
  edit db: State,
  edit tx: Tx,
  number: Int,
  change: Edit<Terms>,
) -> Terms {
  claim if succeeds { db.has_revised(old db, old tx, number, result) }
  claim if succeeds {
    (old db).order_row(number) is some(was)
      and change.over(was.terms) returns typed
      and result == typed
  }

  terms = change.over(db.order(as_viewer(user), number).terms)
  db.revise(tx, number, terms)
  terms
}

export mutation recount(
  user: User,
  edit db: State,
  edit tx: Tx,
  batch: Int,
  change: Edit<Count>,
) -> Count {
  claim if succeeds { db.has_recounted(old db, old tx, batch, result) }
  claim if succeeds {
    (old db).batch_row(batch) is some(was)
      and change.over(was.pairs) returns typed
      and result == typed
  }

  count = change.over(db.batch(as_viewer(user), batch).pairs)
  db.recount(tx, batch, count)
  count
}

export mutation set_closed(
  user: User,
  edit db: State,
  edit tx: Tx,
  seen: Seen<Summary>,
  is_closed: Bool,
) {
  claim if succeeds {
    db.has_set_closed(old db, old tx, seen.value.number, is_closed)
  }

  // The planner decided on the order as it really was.
  claim if succeeds {
    (old db).order_row(seen.value.number) is some(was) and shown.is_summary_of(seen.value, was)
  }

  number = seen.value.number
  seen.check_unchanged(shown.summary(number, db.order(as_viewer(user), number)))
  db.set_closed(tx, number, is_closed)
}
