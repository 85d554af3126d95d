// The rows that the server saves about the laundry's work.
import ../share/tally { Tally }
import ../share/terms { Pairs, Terms, Washes }

// `tally` is what the order's batches add up to.
pub data Order { terms: Terms, tally: Tally = Tally {} }

// Who did something, by their user id, and when.
pub data Stamp { by: Text, at: Moment }

pub type Stage = waiting | washing(Stamp) | washed(Stamp)

// A batch goes through just one wash, and `wash` says which of its pairs' washes that is.
pub data Batch { order: Int, pairs: Pairs, wash: Washes, made_at: Moment, stage: Stage = :waiting }

// The pairs that came into the laundry with this batch, and not from an earlier one.
pub fn Batch.received(self) -> Int {
  if @wash == 1 { @pairs } else { 0 }
}

pub fn Batch.unfinished(self) -> Int { @pairs }
