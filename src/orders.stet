// The orders, as the page reads and changes them.
import server/backend { Tx, User }
import ../share/tally { Tally }
import ../share/terms { Pairs, Terms }
import ./state { as_viewer, State }

pub data Summary { key number: Int, terms: Terms, tally: Tally }

export query board(user: User, db: State) -> List<Summary> {
  db.all_orders(as_viewer(user))
    .map(((number, order)) => Summary { number, terms: order.terms, tally: order.tally })
}

// Returns the new order's number.
export mutation enter(edit db: State, edit tx: Tx, terms: Terms, received: Pairs) -> Int {
  db.enter_order(tx, terms, received)
}
