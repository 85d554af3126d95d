// The batches on the laundry's floor, and what people do to them.
import calls { Seen }
import server/backend { Tx, User }
import ../share/counts { Counts, Note }
import ../share/regrouping { Chosen, numbers_in, Regrouping }
import ../share/shown_batch { ShownBatch, Signature }
import ../share/terms { Pairs }
import ./orders
import ./ranking { Summary }
import ./records { Batch, Stamp }
import ./shown
import ./state { as_viewer, State, Viewer }

// The search follows an old number through the order's `regroupings`, which have the oldest first.
pub data Workload { order: Summary, batches: List<ShownBatch>, regroupings: List<Regrouping> }

// The unfinished batches of each order on the board. Those that have had the most washes come
// first, since their pairs have been here longest.
export query work(user: User, db: State) -> List<Workload> {
  claim if succeeds { result.map(load => load.order) == orders.board(user, db) }
  claim if succeeds {
    every load in result { is_queue(load.batches, db, load.order.number) }
  }

  viewer = as_viewer(user)
  orders.board(user, db).map(order => Workload {
    order,
    batches: queue(db, viewer, order.number),
    regroupings: regroupings_of(db, viewer, order.number),
  })
}

fn regroupings_of(db: State, viewer: Viewer, order: Int) -> List<Regrouping> {
  lines = db.history_of(viewer, order).reversed()
  lines.filter_map(line => if line.amendment is :regrouped(it) { some(copy it) } else { none })
}

// Whether this has each of the order's unfinished batches once, and in the right order.
spec fn is_queue(listed: [ShownBatch], db: State, order: Int) -> Bool {
  are_unfinished = every batch in listed {
    shown.is_batch_of(batch, db, order) and batch.progress is not :divided(_) | :replaced(_)
  }

  none_missing = every number: Int {
    if db.batch_row(number) is some(saved)
        and saved.order == order
        and saved.stage is not :divided(_) | :replaced(_) {
      any batch in listed { batch.number == number }
    }
  }

  none_twice = listed.all_distinct(batch => batch.number)
  in_order = every i in 1..listed.size { may_precede(listed[i - 1], listed[i]) }
  are_unfinished and none_missing and none_twice and in_order
}

spec fn may_precede(high: ShownBatch, low: ShownBatch) -> Bool {
  if high.wash != low.wash { return high.wash > low.wash }
  if high.queued_at != low.queued_at { return high.queued_at < low.queued_at }
  high.number <= low.number
}

fn queue(db: State, viewer: Viewer, order: Int) -> List<ShownBatch> {
  claim if succeeds { is_queue(result, db, order) }

  every_batch = shown.batches_of(db, viewer, order)
  prove every_batch.all_distinct(batch => batch.number)
  batches = every_batch.filter(it => it.is_on_floor())
  batches.sorted_by(batch => (-batch.wash, batch.queued_at, batch.number))
}

pub data BatchInOrder {
  batch: ShownBatch,
  order: Summary,
  is_divided_by_me: Bool,
  removed: List<Int>,       // The batches that replaced it, and that a recount has since removed.
  reruns: List<Signature>,  // Each time that it was run again, oldest first.
}

export query one(user: User, db: State, number: Int) -> BatchInOrder {
  claim if succeeds {
    result.batch.number == number
      and shown.is_batch_of(result.batch, db, result.order.number)
      and db.order_row(result.order.number) is some(order)
      and shown.is_summary_of(result.order, order)
  }

  viewer = as_viewer(user)
  saved = db.batch(viewer, number)
  successors: List<Int> = if saved.stage is :replaced(it) {
    numbers_in(it.first, it.last)
  } else {
    []
  }

  BatchInOrder {
    batch: shown.batch(db, viewer, number, saved, in_full: true),
    order: shown.summary(saved.order, db.order(viewer, saved.order)),
    is_divided_by_me: saved.division()?.inspected.by == user.id,
    removed: successors.filter(it => not db.has_batch(viewer, it)),
    reruns: saved.reruns.map(stamp => shown.signature(db, stamp)),
  }
}

// One turn in a machine. `started_at` is none if the batch isn't in one. This leaves out the
// washer's name, which can change while the wash goes on. The clock may not have moved between one
// wash and the next, so `times_run_again` tells those apart.
pub data Wash { batch: Int, started_at: Moment?, times_run_again: Int = 0 }

fn wash_of(number: Int, batch: Batch) -> Wash {
  Wash {
    batch: number,
    started_at: if batch.stage is :washing(start) { start.at } else { none },
    times_run_again: batch.reruns.size,
  }
}

// Whether the wash that's under way is the one that a washer was shown, and not a later one.
spec fn is_same_wash(wash: Wash, db: State) -> Bool {
  db.batch_row(wash.batch) is some(batch)
    and batch.stage is :washing(start)
    and wash.started_at == start.at
    and wash.times_run_again == batch.reruns.size
}

// Whether the batch is waiting for the wash that a washer was shown. Only running it again moves it
// on to another, so it may have been started and put back since.
spec fn is_awaited_wash(wash: Wash, db: State) -> Bool {
  db.batch_row(wash.batch) is some(batch)
    and batch.stage is :waiting
    and wash.started_at is none
    and wash.times_run_again == batch.reruns.size
}

// This and the next three go by what the washer saw, so that a late press can't act on a newer
// wash. That's compared last, since the change's own refusals say more, and a failure saves
// nothing.
export mutation start_wash(edit db: State, edit tx: Tx, seen: Seen<Wash>) {
  claim succeeds
    == ((old db).allows_starting(old tx, seen.value.batch) and is_awaited_wash(seen.value, old db))
  claim if succeeds {
    db.has_moved(old db, seen.value.batch, :washing(Stamp { by: tx.user_id, at: tx.now }))
  }

  // The wash that's now under way is the one that was pressed for.
  claim if succeeds { is_same_wash(Wash { ..seen.value, started_at: tx.now }, db) }

  number = seen.value.batch
  was = db.start_wash(tx, number)
  seen.check_unchanged(
    wash_of(number, was),
    message: "Nothing was saved, since that Start was for an earlier wash. Batch {number} is now waiting for wash {was.wash}.",
  )
}

export mutation finish_wash(edit db: State, edit tx: Tx, seen: Seen<Wash>) {
  claim succeeds
    == ((old db).allows_ending(old tx, seen.value.batch) and is_same_wash(seen.value, old db))
  claim if succeeds {
    db.has_moved(old db, seen.value.batch, :washed(Stamp { by: tx.user_id, at: tx.now }))
  }

  was = db.finish_wash(tx, seen.value.batch)
  seen.check_unchanged(wash_of(seen.value.batch, was))
}

export mutation put_back(edit db: State, edit tx: Tx, seen: Seen<Wash>) {
  claim succeeds
    == ((old db).allows_ending(old tx, seen.value.batch) and is_same_wash(seen.value, old db))
  claim if succeeds { db.has_moved(old db, seen.value.batch, :waiting) }

  was = db.put_back(tx, seen.value.batch)
  seen.check_unchanged(wash_of(seen.value.batch, was))
}

export mutation run_again(edit db: State, edit tx: Tx, seen: Seen<Wash>) {
  claim succeeds
    == ((old db).allows_running_again(old tx, seen.value.batch)
      and is_same_wash(seen.value, old db))
  claim if succeeds { db.has_run_again(old db, old tx, seen.value.batch) }

  // No second press for this wash can add another, or end the new one, however soon it comes.
  claim if succeeds { not is_same_wash(seen.value, db) }

  number = seen.value.batch
  was = db.run_again(tx, number)
  seen.check_unchanged(
    wash_of(number, was),
    message: "Nothing was saved, since that wash is no longer under way. Batch {number} is now on wash {was.wash}.",
  )
}

// The counts have to add up to the batch as it is now, after any recount. Its order's margin can
// change too, so the server says when to ask the inspector, and `is_confirmed` that they've
// agreed to make the order short. The counts are called `split` in what pages send.
export mutation divide(
  edit db: State,
  edit tx: Tx,
  number: Int,
  split: Counts,
  note: Note,
  is_confirmed: Bool,
) {
  claim succeeds == (old db).allows_dividing(old tx, number, split, is_confirmed)
  claim if succeeds { db.has_divided(old db, number, split, note) }

  // No order goes short without the inspector's word, whatever their screen showed.
  claim if succeeds and not is_confirmed {
    every order: Int { db.is_short(order) == (old db).is_short(order) }
  }

  db.divide(tx, number, split, note, is_confirmed)
}

export mutation combine(edit db: State, edit tx: Tx, chosen: List<Chosen>) -> Regrouping {
  claim succeeds == (old db).allows_combining(old tx, chosen)
  claim if succeeds {
    pairs = chosen.sum(choice => Int(choice.pairs))
    result.from == chosen.map(choice => choice.number)
      and db.has_regrouped(old db, old tx, result, pairs, pairs)
  }

  db.combine(tx, chosen)
}

export mutation split_batch(
  edit db: State,
  edit tx: Tx,
  choice: Chosen,
  batch_size: Pairs,
) -> Regrouping {
  claim succeeds == (old db).allows_splitting(old tx, choice, batch_size)
  claim if succeeds {
    result.from == [choice.number]
      and db.has_regrouped(old db, old tx, result, choice.pairs, batch_size)
  }

  db.split(tx, choice, batch_size)
}
