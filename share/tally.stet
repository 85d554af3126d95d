// Where an order's pairs are.
import ./terms { max_pairs }

pub type Count = Int where 0 <= it <= max_pairs, "Enter a number of pairs from 0 to 1,000,000."

// A Tally that doesn't add up can't be made, saved or sent.
pub data Tally { received: Count = 0, passed: Count = 0, spoiled: Count = 0, unfinished: Count = 0 }
  where passed + spoiled + unfinished == received
