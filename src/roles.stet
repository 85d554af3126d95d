// Each account has one role, which is saved as its rank (`user.role`). A rank never changes its
// meaning. A higher one doesn't include a lower one's work, so access.stet says who may do what.

pub table Role | label: Str  | description: Str {
  newcomer     | "Newcomer"  | "Sees nothing until they're given a role"
  washer       | "Washer"    | "Starts and finishes washes"
  inspector    | "Inspector" | "Divides washed batches"
  planner      | "Planner"   | "Enters and changes orders"
  manager      | "Manager"   | "Does all of that, and gives out roles"
}

pub table Role.rank(self) -> Int {
  :newcomer  => 0
  :washer    => 10
  :inspector => 20
  :planner   => 30
  :manager   => 50
}

pub table with_rank(rank: Int) -> Role {
  10   => :washer
  20   => :inspector
  30   => :planner
  50   => :manager
  else => :newcomer
}

claim every role: Role { with_rank(role.rank()) == role }
