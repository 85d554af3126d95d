// The laundries that scenes in several files start from.
import server/scenarios { wait }
import ./crew { Crew, crew_with, order_for }

// Order 101 has 20 to spare. Batches 1 and 2 are waiting, each with 100 pairs.
pub fn both_waiting(wash_limit: Int = 5) -> Crew {
  crew_with(order_for("Harbor", 180, 200, batch_size: 100, wash_limit: wash_limit))
}

// The same, with batch 1 in a machine.
pub fn one_in_a_machine(wash_limit: Int = 5) -> Crew {
  team = both_waiting(wash_limit)
  team.start(1)
  team
}

pub fn both_in_machines() -> Crew {
  team = one_in_a_machine()
  team.start(2)
  team
}

// The order has 5 pairs to spare, and batch 1, of 60, is ready to inspect.
pub fn washed_batch() -> Crew {
  team = crew_with(order_for("Harbor", 95, 100))
  team.wash(1)
  team
}

// Order 101 has 257 passed, 3 spoiled and 17 to spare. Batches 1 to 3 were divided half an hour
// apart, and sent back 12, 20 and 8 pairs as batches 4 to 6.
pub fn three_rewashes() -> Crew {
  team = crew_with(order_for("Harbor", 280, 300, batch_size: 100, wash_limit: 3))
  team.wash_and_divide(1, 86, 12, 2, note: "Too dark")
  wait(30m)
  team.wash_and_divide(2, 79, 20, 1, note: "Streaks")
  wait(30m)
  team.wash_and_divide(3, 92, 8, 0)
  team
}

// Roomy has batches 1 to 5, and Harbor 6 and 7. Batch 6 has sent 12 pairs back, as batch 8.
pub fn roomy_and_harbor() -> Crew {
  team = crew_with(order_for("Roomy", 200, 250, batch_size: 50, wash_limit: 3))
  team.enter(order_for("Harbor", 96, 100))
  team.wash_and_divide(6, 45, 12, 3, note: "Too dark")
  team
}

// Order 101 has batches 1 to 4, and order 102 has batch 5. Batch 2 goes on as 6 and then 8, and
// batch 1 as 7.
pub fn order_under_way() -> Crew {
  team = crew_with(order_for("Harbor", 190, 200, batch_size: 50, wash_limit: 3))
  team.enter(order_for("Other", 10, 20))
  team.wash_and_divide(2, 32, 16, 2)
  team.wash_and_divide(1, 42, 4, 4)
  team.wash_and_divide(6, 10, 5, 1)
  team.wash(3)
  team
}
