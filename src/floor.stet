// The batches on the laundry's floor, and what people do to them.
import calls { Seen }
import server/backend { Tx, User }
import ../share/split { Note, Split }
import ./orders
import ./ranking { Summary }
import ./records { Stamp }
import ./shown
import ./shown { ShownBatch }
import ./state { as_viewer, State }

pub data Workload { order: Summary, batches: List<ShownBatch> }

// The unfinished batches of each order on the board. Those that have had the most washes come
// first, since their pairs have been here longest.
export query work(user: User, db: State) -> List<Workload> {
  viewer = as_viewer(user)
  orders.board(user, db).map(order => {
    batches =
      shown.batches_of(db, viewer, order.number).filter(it => it.progress is not :divided(_))
    Workload { order, batches: batches.sorted_by(batch => -batch.wash) }
  })
}

pub data BatchInOrder { batch: ShownBatch, order: Summary, is_divided_by_me: Bool }

export query one(user: User, db: State, number: Int) -> BatchInOrder {
  viewer = as_viewer(user)
  saved = db.batch(viewer, number)
  BatchInOrder {
    batch: shown.batch(db, viewer, number, saved),
    order: shown.summary(saved.order, db.order(viewer, saved.order)),
    is_divided_by_me: saved.division()?.inspected.by == user.id,
  }
}

export mutation start_wash(edit db: State, edit tx: Tx, number: Int) {
  claim if succeeds {
    db.has_moved(old db, number, :washing(Stamp { by: tx.user_id, at: tx.now }))
  }

  db.start_wash(tx, number)
}

export mutation finish_wash(edit db: State, edit tx: Tx, number: Int) {
  claim if succeeds {
    db.has_moved(old db, number, :washed(Stamp { by: tx.user_id, at: tx.now }))
  }

  db.finish_wash(tx, number)
}

// This goes by what the washer saw, so that a late press can't undo a newer start. That's
// compared last, since `put_back`'s own refusals say more, and a failure saves nothing.
export mutation put_back(user: User, edit db: State, edit tx: Tx, seen: Seen<ShownBatch>) {
  claim if succeeds { db.has_moved(old db, seen.value.number, :waiting) }

  number = seen.value.number
  current = one(user, db, number).batch
  db.put_back(tx, number)
  seen.check_unchanged(current)
}

// A washed batch can't change except by being divided, so its number says all that was seen.
export mutation divide(edit db: State, edit tx: Tx, number: Int, split: Split, note: Note) {
  claim if succeeds { db.has_divided(old db, number, split, note) }

  db.divide(tx, number, split, note)
}
