// Saved rows as the page gets them, with names in place of user ids.
import ../share/split { Split }
import ../share/terms { Pairs, Washes }
import ./ranking { Summary }
import ./records { Batch, Order, Stamp }
import ./state { State, Viewer }

pub data Signature { name: Text, at: Moment }

pub data Verdict {
  split: Split,
  note: Text,
  rewash_batch: Int?,
  washed: Signature,
  inspected: Signature,
}

pub type Progress =
  | waiting(since: Moment)
  | washing(Signature)
  | washed(Signature)
  | divided(Verdict)

pub data ShownBatch {
  key number: Int,
  pairs: Pairs,
  wash: Washes,
  parent: Int?,
  sent_back_for: Text,  // The note from its parent's inspection.
  progress: Progress,
}

pub spec fn is_summary_of(shown: Summary, saved: Order) -> Bool {
  (shown.terms, shown.tally, shown.is_closed, shown.revision)
    == (saved.terms, saved.tally, saved.is_closed, saved.revision)
}

pub fn summary(number: Int, order: Order) -> Summary {
  Order { terms, tally, is_closed, revision, .. } = order
  Summary { number, terms, tally, is_closed, revision }
}

pub fn signature(db: State, stamp: Stamp) -> Signature {
  Signature { name: db.name_of(stamp.by), at: stamp.at }
}

pub fn batch(db: State, viewer: Viewer, number: Int, saved: Batch) -> ShownBatch {
  parent = saved.parent.map(it => db.batch(viewer, it))
  ShownBatch {
    number,
    pairs: saved.pairs,
    wash: saved.wash,
    parent: saved.parent,
    sent_back_for: parent?.division()?.note else "",
    progress: progress(db, saved),
  }
}

pub fn batches_of(db: State, viewer: Viewer, order: Int) -> List<ShownBatch> {
  db.batches_of(viewer, order).map(((number, saved)) => batch(db, viewer, number, saved))
}

fn progress(db: State, saved: Batch) -> Progress {
  match saved.stage {
    :waiting => :waiting(saved.made_at)
    :washing(started) => :washing(signature(db, started))
    :washed(finished) => :washed(signature(db, finished))
    :divided(division) => :divided(Verdict {
      split: division.split,
      note: division.note,
      rewash_batch: division.rewash_batch,
      washed: signature(db, division.washed),
      inspected: signature(db, division.inspected),
    })
  }
}
