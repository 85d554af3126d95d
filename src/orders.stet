// The orders, as the page reads and changes them.
import server/backend { User }
import ../share/tally { Tally }
import ../share/terms { Pairs, Terms }
import ./state { State }

pub data Summary { key number: Int, terms: Terms, tally: Tally }

export query board(user: User, db: State) -> List<Summary> {
  db.all_orders(user)
    .map(((number, order)) => Summary { number, terms: order.terms, tally: order.tally })
}

// Returns the new order's number.
export mutation enter(edit db: State, terms: Terms, received: Pairs) -> Int {
  db.enter_order(terms, received)
}
