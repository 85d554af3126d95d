// The rows that the server saves about the laundry's work.
import server/store
import ../share/amendment { Amendment }
import ../share/counts { Counts, Note }
import ../share/tally { Tally }
import ../share/terms { Pairs, Terms, Washes }
import ../share/wash_count { began_on }

pub data Order {
  terms: Terms,
  tally: Tally = Tally {},   // What its batches add up to.
  highest_wash: Washes = 1,  // The furthest wash that any of its pairs has been sent to.
  is_closed: Bool = false,
  revision: Int = 0,  // How many entries its history has.
} where highest_wash <= terms.wash_limit

// Who did something, by their user id, and when.
pub data Stamp { by: Text, at: Moment }

// A line of an order's history. Its batches' washes and divisions are in their stages.
pub data Entry { amendment: Amendment, stamp: Stamp }

pub data Division {
  counts: Counts,
  note: Note,
  rewash_batch: Int?,
  washed: Stamp,
  inspected: Stamp,
} where (rewash_batch is none) == (counts.rewashed == 0)

pub Division is store.Row { counts as "split" }

// A batch was combined or split, and its pairs went into those numbered `first` to `last`.
pub data Replacement { first: Int, last: Int, stamp: Stamp }

pub type Stage =
  | waiting
  | washing(Stamp)
  | washed(Stamp)
  | divided(Division)
  | replaced(Replacement)

// `wash` says which of its pairs' washes a batch is on, and only goes up if it's run again. Pairs
// that an inspector sends back go on in a new batch, which has this one as its `parent`. One that
// was made by combining or splitting has no parent, and names the batches that it `replaces`.
pub data Batch {
  order: Int,
  pairs: Pairs,
  wash: Washes = 1,
  parent: Int? = none,
  queued_at: Moment,
  stage: Stage = :waiting,
  replaces: List<Int> = [],
  notes_from: List<Int> = [],  // The divided batches whose notes it has taken over from those.
  reruns: List<Stamp> = [],    // Each time that it was run again, oldest first.
}
  where reruns.size < wash
    and (parent is none) == (began_on(wash, reruns.size) == 1 or not replaces.is_empty())
    and accounts_for(stage, pairs)

pub Batch is store.Row { queued_at as "made_at" }

fn accounts_for(stage: Stage, pairs: Pairs) -> Bool {
  if stage is :divided(division) { division.counts.total() == pairs } else { true }
}

pub fn Batch.division(self) -> Division? {
  if @stage is :divided(division) { division } else { none }
}

// Whether its pairs have yet to go into a machine for the first time.
pub fn Batch.is_dry(self) -> Bool { @wash == 1 and @stage is :waiting }

// Whether it's waiting, in a machine or waiting for an inspector.
pub fn Batch.is_on_floor(self) -> Bool { @stage is :waiting | :washing(_) | :washed(_) }

// ## What a batch adds to each of its order's figures

// Pairs are counted in the batch that has their first wash, even if it's then run again. One that
// was replaced before that wash leaves them to the new ones.
pub fn Batch.received(self) -> Int {
  began_dry = began_on(@wash, @reruns.size) == 1
  if began_dry and (@wash > 1 or @stage is not :replaced(_)) { @pairs } else { 0 }
}

pub fn Batch.passed(self) -> Int {
  if @stage is :divided(it) { it.counts.passed } else { 0 }
}

pub fn Batch.spoiled(self) -> Int {
  if @stage is :divided(it) { it.counts.spoiled } else { 0 }
}

pub fn Batch.unfinished(self) -> Int {
  if @is_on_floor() { @pairs } else { 0 }
}
