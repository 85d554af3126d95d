// What a planner says about an order. A form shows the message that follows each `where`.
import time

// No laundry comes near this. It keeps a slip of the finger from being saved.
pub const max_pairs = 1_000_000

pub type Pairs = Int where 1 <= it <= max_pairs, "Enter a number of pairs from 1 to 1,000,000."
pub type Washes = Int where 1 <= it <= 20, "Enter a number of washes from 1 to 20."

pub type Customer = Text
  where not it.is_blank() and it.char_count() <= 80, "Enter a customer, in up to 80 characters."

pub type Style = Text
  where not it.is_blank() and it.char_count() <= 80, "Enter a style, in up to 80 characters."

pub data Terms {
  customer: Customer,
  style: Style,
  required: Pairs,
  wash_limit: Washes,  // This counts the first wash.
  due: time.Date? = none,
}
