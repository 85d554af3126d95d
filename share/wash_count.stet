// Counting a batch's washes, for both its saved row and what the page gets.

// The wash that a batch was made for. Each time that it's run again, it goes on to the next.
pub fn began_on(wash: Int, times_run_again: Int) -> Int { wash - times_run_again }
