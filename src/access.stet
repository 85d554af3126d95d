// Who may see and do what. State's tables are private, so queries get their rows from here.
part of state

// Each order with its number, oldest first.
pub fn State.all_orders(self, _user: User) -> List<(Int, Order)> { @orders.all().to_list() }
