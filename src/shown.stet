// Saved rows as the page gets them, with names in place of user ids.
import ./ranking { Summary }
import ./records { Batch, Order, Stamp }
import ./state { State }

pub data Signature { name: Text, at: Moment }

pub type Progress = waiting(since: Moment) | washing(Signature) | washed(Signature)

pub data ShownBatch { key number: Int, pairs: Int, wash: Int, progress: Progress }

pub fn summary(number: Int, order: Order) -> Summary {
  Summary { number, terms: order.terms, tally: order.tally }
}

pub fn signature(db: State, stamp: Stamp) -> Signature {
  Signature { name: db.name_of(stamp.by), at: stamp.at }
}

pub fn batch(db: State, number: Int, saved: Batch) -> ShownBatch {
  ShownBatch { number, pairs: saved.pairs, wash: saved.wash, progress: progress(db, saved) }
}

fn progress(db: State, saved: Batch) -> Progress {
  match saved.stage {
    :waiting => :waiting(saved.made_at)
    :washing(started) => :washing(signature(db, started))
    :washed(finished) => :washed(signature(db, finished))
  }
}
