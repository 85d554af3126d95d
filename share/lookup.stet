// Searching for an order or a batch by its number.

// The number that a search asks for, alone or as the screens label it, such as "Batch 7".
pub fn number_in(search: Str, label: Str) -> Int? {
  wanted = search.trim().lower_ascii()
  (wanted.strip_prefix(label) else wanted).trim().to_int()
}

expect number_in("07", "batch") == 7 and number_in(" Batch 7", "batch") == 7
expect number_in("Order 7", "batch") is none and number_in("Batch", "batch") is none
