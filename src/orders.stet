// The orders, as the page reads and changes them.
import server/backend { Tx, User }
import ../share/delivery { Delivery }
import ../share/terms { Terms }
import ./ranking
import ./ranking { Summary }
import ./shown
import ./state { as_viewer, State }

export query board(user: User, db: State) -> List<Summary> {
  orders = db.all_orders(as_viewer(user))
  ranking.tightest_first(orders.map(((number, order)) => shown.summary(number, order)))
}

pub data NewOrder { terms: Terms, delivery: Delivery }

// Returns the new order's number.
export mutation enter(edit db: State, edit tx: Tx, order: NewOrder) -> Int {
  db.enter_order(tx, order.terms, order.delivery)
}
