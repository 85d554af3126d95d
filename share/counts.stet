// The three counts that an inspector divides a batch into.
must only panic explicitly

import ./tally { Count, Tally }
import ./terms { Pairs, Washes }

pub data Counts { passed: Count, rewashed: Count, spoiled: Count }

// What the inspector found, for the washer and the planner to read.
pub type Note = Text where it.char_count() <= 200, "Keep the note to 200 characters."

// The server's code for refusing a division that would make its order short, until it's confirmed.
pub const needs_confirming = "needs_confirming"

// Its code for counts that `Counts.refusal` objects to.
pub const counts_refused = "counts_refused"

pub fn Counts.total(self) -> Int { @passed + @rewashed + @spoiled }

// Says why a batch that has had `wash` washes can't be divided like this, or none if it can.
pub fn Counts.refusal(self, pairs: Pairs, wash: Washes, wash_limit: Washes) -> Text? {
  claim (result is none)
    == (@passed + @rewashed + @spoiled == pairs and (@rewashed == 0 or wash + 1 <= wash_limit))

  if @rewashed > 0 and wash >= wash_limit {
    return "This fabric can't bear another wash. Each pair has to pass or be spoiled."
  }

  if @total() == pairs { return none }
  advice = if wash == 1 { " If the batch was miscounted, ask a planner to recount it." } else { "" }
  "Those add up to {@total().with_commas()}, but the batch has {pairs.with_commas()}.{advice}"
}

// An order's tally once one of its batches is divided. Pairs that go back are still unfinished.
pub fn Counts.applied_to(self, tally: Tally) -> Tally {
  require @total() <= tally.unfinished
  claim result.passed == tally.passed + @passed and result.spoiled == tally.spoiled + @spoiled
  claim result.received == tally.received

  Tally {
    received: tally.received,
    passed: tally.passed + @passed,
    spoiled: tally.spoiled + @spoiled,
    unfinished: tally.unfinished - @passed - @spoiled,
  }
}
