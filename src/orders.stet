// The orders, as the page reads and changes them.
import server/backend { Tx, User }
import ../share/terms { Pairs, Terms }
import ./ranking
import ./ranking { Summary }
import ./state { as_viewer, Order, State }

export query board(user: User, db: State) -> List<Summary> {
  orders = db.all_orders(as_viewer(user))
  ranking.tightest_first(orders.map(((number, order)) => summary(number, order)))
}

fn summary(number: Int, order: Order) -> Summary {
  Summary { number, terms: order.terms, tally: order.tally }
}

// Returns the new order's number.
export mutation enter(edit db: State, edit tx: Tx, terms: Terms, received: Pairs) -> Int {
  db.enter_order(tx, terms, received)
}
