// Saved rows as the page gets them, with names in place of user ids.
import ../share/shown_batch { CarriedNote, Progress, ShownBatch, Signature, Successors, Verdict }
import ./ranking { Summary }
import ./records { Batch, Order, Stamp }
import ./state { State, Viewer }

// Each of 200 batches may carry hundreds of notes, so only a batch's own screen gets them all.
const notes_in_a_list = 3

pub spec fn is_summary_of(shown: Summary, saved: Order) -> Bool {
  (shown.terms, shown.tally, shown.is_closed, shown.revision)
    == (saved.terms, saved.tally, saved.is_closed, saved.revision)
}

pub fn summary(number: Int, order: Order) -> Summary {
  Order { terms, tally, is_closed, revision, .. } = order
  Summary { number, terms, tally, is_closed, revision }
}

pub fn signature(db: State, stamp: Stamp) -> Signature {
  Signature { name: db.name_of(stamp.by), at: stamp.at }
}

// Whether the page gets this batch's figures and stage as they're saved.
pub spec fn is_view_of(shown: ShownBatch, saved: Batch) -> Bool {
  same_stage = match (shown.progress, saved.stage) {
    (:waiting(_), :waiting) | (:washed(_), :washed(_)) => true
    (:washing(shown_start), :washing(start)) => shown_start.at == start.at
    (:divided(verdict), :divided(division)) =>
      (verdict.counts, verdict.rewash_batch) == (division.counts, division.rewash_batch)
    (:replaced(next), :replaced(it)) => (next.first, next.last) == (it.first, it.last)
    else => false
  }

  same_stage
    and (shown.pairs, shown.wash, shown.parent) == (saved.pairs, saved.wash, saved.parent)
    and (shown.queued_at, shown.times_run_again) == (saved.queued_at, saved.reruns.size)
}

// Whether this is one of the order's batches, as it's saved.
pub spec fn is_batch_of(shown: ShownBatch, db: State, order: Int) -> Bool {
  db.batch_row(shown.number) is some(saved) and saved.order == order and is_view_of(shown, saved)
}

pub fn batch(
  db: State,
  viewer: Viewer,
  number: Int,
  saved: Batch,
  in_full: Bool = false,
) -> ShownBatch {
  claim if succeeds { result.number == number and is_view_of(result, saved) }

  parent = saved.parent.map(it => db.batch(viewer, it))
  note_count = if in_full {
    saved.notes_from.size
  } else {
    min(saved.notes_from.size, notes_in_a_list)
  }

  ShownBatch {
    number,
    pairs: saved.pairs,
    wash: saved.wash,
    times_run_again: saved.reruns.size,
    queued_at: saved.queued_at,
    parent: saved.parent,
    replaces: saved.replaces,
    sent_back_for: parent?.division()?.note else "",
    carried_notes: saved.notes_from[..note_count].map(it => carried_note(db, viewer, it)),
    notes_left_out: saved.notes_from.size - note_count,
    progress: progress(db, saved),
  }
}

fn carried_note(db: State, viewer: Viewer, number: Int) -> CarriedNote {
  division = db.batch(viewer, number).division() else panic("a division is never undone")
  CarriedNote { batch: number, note: division.note }
}

pub fn batches_of(db: State, viewer: Viewer, order: Int) -> List<ShownBatch> {
  claim if succeeds {
    every shown in result { is_batch_of(shown, db, order) }
  }

  claim every number: Int {
    if succeeds and db.batch_row(number)?.order == order {
      any shown in result { shown.number == number }
    }
  }

  claim if succeeds {
    every i in 1..result.size { result[i - 1].number < result[i].number }
  }

  db.batches_of(viewer, order).map(((number, saved)) => batch(db, viewer, number, saved))
}

fn progress(db: State, saved: Batch) -> Progress {
  match saved.stage {
    :waiting => :waiting(saved.queued_at)
    :washing(started) => :washing(signature(db, started))
    :washed(finished) => :washed(signature(db, finished))
    :divided(division) => :divided(Verdict {
      counts: division.counts,
      note: division.note,
      rewash_batch: division.rewash_batch,
      washed: signature(db, division.washed),
      inspected: signature(db, division.inspected),
    })
    :replaced(it) =>
      :replaced(Successors { first: it.first, last: it.last, made: signature(db, it.stamp) })
  }
}
