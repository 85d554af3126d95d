// Combining and splitting, each of which replaces waiting batches with new ones.
import ./terms { Pairs }

// A batch that someone has chosen, with the size that they were shown.
pub data Chosen { number: Int, pairs: Pairs }

// The batches `from` were replaced by those numbered `first` to `last`.
pub data Regrouping { from: List<Int>, first: Int, last: Int }

pub const max_combined = 200

// The server's code for refusing a choice that's out of date.
pub const batch_changed = "batch_changed"

pub fn numbers_in(first: Int, last: Int) -> List<Int> {
  List.filled_by(last - first + 1, i => first + i)
}

// A batch, and all that have taken its place. `regroupings` has the oldest first.
pub fn with_successors(number: Int, regroupings: [Regrouping]) -> Set<Int> {
  var found = Set.of([number])
  for step in regroupings {
    if step.from.any(it => found.has(it)) { found.extend(numbers_in(step.first, step.last)) }
  }

  found
}

pub fn Regrouping.describe(self) -> Text {
  "{verb_for(@first, @last)} {name_each(@from)} into {name_run(@first, @last)}"
}

// Combining makes one batch, and a split always makes more.
pub fn verb_for(first: Int, last: Int) -> Text {
  if first == last { "Combined" } else { "Split" }
}

pub fn name_each(numbers: [Int]) -> Text {
  require not numbers.is_empty()

  names = numbers.sorted().map(number => "{number}")
  if names.size == 1 { return "batch {names[0]}" }
  "batches {names[..names.size - 1].join(", ")} and {names[names.size - 1]}"
}

pub fn name_run(first: Int, last: Int) -> Text {
  match last - first {
    0 => "batch {first}"
    1 => "batches {first} and {last}"
    else => "batches {first} to {last}"
  }
}

expect Regrouping { from: [6, 4, 5], first: 7, last: 7 }.describe()
  == "Combined batches 4, 5 and 6 into batch 7"

expect Regrouping { from: [7], first: 8, last: 10 }.describe()
  == "Split batch 7 into batches 8 to 10"

expect name_each([10, 9]) == "batches 9 and 10" and name_run(9, 10) == "batches 9 and 10"
