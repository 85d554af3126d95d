// A batch as the page gets it. src/shown.stet makes one from a saved row.
import json { Json }
import ./counts { Counts }
import ./terms { Pairs, Washes }
import ./wash_count { began_on }

pub data Signature { name: Text, at: Moment }

pub data Verdict {
  counts: Counts,
  note: Text,
  rewash_batch: Int?,
  washed: Signature,
  inspected: Signature,
}

pub Verdict is Json { counts as "split" }

// The batches that a replaced one's pairs went into.
pub data Successors { first: Int, last: Int, made: Signature }

pub type Progress =
  | waiting(since: Moment)
  | washing(Signature)
  | washed(Signature)
  | divided(Verdict)
  | replaced(Successors)

// A note that has come through combining or splitting, and the batch whose division it's from.
pub data CarriedNote { key batch: Int, note: Text }

pub data ShownBatch {
  key number: Int,
  pairs: Pairs,
  wash: Washes,
  times_run_again: Int,
  queued_at: Moment,
  parent: Int?,
  replaces: List<Int>,
  sent_back_for: Text,  // The note from its parent's inspection.
  carried_notes: List<CarriedNote>,
  notes_left_out: Int,
  progress: Progress,
}

// Whether it's waiting, in a machine or waiting for an inspector.
pub fn ShownBatch.is_on_floor(self) -> Bool { @progress is :waiting(_) | :washing(_) | :washed(_) }

pub fn ShownBatch.began_on(self) -> Int { began_on(@wash, @times_run_again) }
