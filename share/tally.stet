// Where an order's pairs are.
must only panic explicitly

import ./terms { max_pairs, Pairs }

pub type Count = Int where 0 <= it <= max_pairs, "Enter a number of pairs from 0 to 1,000,000."

// A Tally that doesn't add up can't be made, saved or sent.
pub data Tally { received: Count = 0, passed: Count = 0, spoiled: Count = 0, unfinished: Count = 0 }
  where passed + spoiled + unfinished == received

// How many more pairs can be spoiled. It's negative for an order that's already short.
pub fn Tally.spare(self, required: Pairs) -> Int {
  // Losing that many still leaves enough, and losing one more doesn't.
  claim every lost in 0..=@unfinished {
    (@passed + @unfinished - lost >= required) == (lost <= result)
  }

  claim result == @passed + @unfinished - required

  @received - @spoiled - required
}

pub table Standing | label: Str        | tone: Literal {
  short            | "Can't be filled" | "danger"
  tight            | "Tight"           | "warning"
  on_track         | "On track"        | "primary"
  filled           | "Filled"          | "success"
}

// An order is tight if losing one in this many of its unfinished pairs would leave it short.
const tight_ratio = 20

pub fn Tally.standing(self, required: Pairs) -> Standing {
  // The warning is given exactly when even passing every unfinished pair wouldn't be enough.
  claim (result == :short) == (@passed + @unfinished < required)
  claim (result == :filled) == (@passed >= required)

  // Any other order is tight if losing a twentieth of what's unfinished would leave it short. A
  // part of a pair counts as a whole one.
  claim (result == :tight)
    == (@passed < required <= @passed + @unfinished
      and @passed + @unfinished - @unfinished.ceil_div(20) < required)

  // Nobody is told that an order is on track when one more loss would sink it.
  claim if result == :on_track { @passed + @unfinished - 1 >= required }

  spare = @spare(required)
  if spare < 0 { return :short }
  if @passed >= required { return :filled }
  if spare * tight_ratio < @unfinished { :tight } else { :on_track }
}
