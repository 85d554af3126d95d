// The batches on the laundry's floor, and what people do to them.
import calls { Seen }
import server/backend { Tx, User }
import ./orders
import ./ranking { Summary }
import ./shown
import ./shown { ShownBatch }
import ./state { as_viewer, State }

pub data Workload { order: Summary, batches: List<ShownBatch> }

// The unfinished batches of each order on the board. Those that have had the most washes come
// first, since their pairs have been here longest.
export query work(user: User, db: State) -> List<Workload> {
  viewer = as_viewer(user)
  orders.board(user, db).map(order => {
    batches =
      db.batches_of(viewer, order.number).map(((number, batch)) => shown.batch(db, number, batch))
    Workload { order, batches: batches.sorted_by(batch => -batch.wash) }
  })
}

export mutation start_wash(edit db: State, edit tx: Tx, number: Int) { db.start_wash(tx, number) }

export mutation finish_wash(edit db: State, edit tx: Tx, number: Int) { db.finish_wash(tx, number) }

// This goes by what the washer saw, so that a late press can't undo a newer start.
export mutation put_back(user: User, edit db: State, edit tx: Tx, seen: Seen<ShownBatch>) {
  number = seen.value.number
  current = shown.batch(db, number, db.batch(as_viewer(user), number))
  db.put_back(tx, number)
  seen.check_unchanged(current)
}
