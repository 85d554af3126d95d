// The first screen, which has the orders with the tightest first.
import icons { Icon }
import ../../src/account
import ../../src/orders
import ../../src/ranking { Summary }
import ./figures { count_of_pairs, DueDate, Margin, StandingBadge, TallyBar }
import ./layout { Shell }

view BoardScreen() at "/" in Shell {
  live me = await Server.account.me()
  live board = await Server.orders.board()

  <header>
    <hgroup>
      <h1>"Orders in the laundry"</h1>
      <p>"The ones that can take the fewest losses come first."</p>
    </hgroup>
    if @me.duties.has(:plan) {
      <a class="button primary" href="/orders/new"><Icon name={icons.plus}/>"New order"</a>
    }
  </header>
  <ShortWarning board={@board}/>
  if @board.is_empty() {
    <p class="empty">"There are no open orders. They appear here when a planner enters them."</p>
  }
  <ol class="board compact">
    for order in @board { <OrderRow order={order}/> }
  </ol>
}

view ShortWarning(board: List<Summary>) {
  live shortfalls =
    board.map(order => -order.tally.spare(order.terms.required)).filter(it => it > 0)

  if not @shortfalls.is_empty() {
    <p class="alert danger" role="alert">
      <Icon name={icons.triangle_alert}/>
      <span>
        <b>"{@shortfalls.size.with_noun("order", "orders")} can no longer be filled."</b>
        " It would take another {count_of_pairs(@shortfalls.sum())}, even if nothing else is spoiled."
      </span>
    </p>
  }
}

view OrderRow(order: Summary) {
  live terms = order.terms
  live standing = order.tally.standing(@terms.required)

  <li class="card order is-{@standing.name}">
    <div class="order-name">
      <h2><a href="/orders/{order.number}">{@terms.customer}</a></h2>
      <p>{@terms.style}</p>
      <small class="facts">
        <span>"Order {order.number}"</span>
        if @terms.due is some(due) { <DueDate due={due} is_pressing={@standing != :filled}/> }
      </small>
    </div>
    <TallyBar tally={order.tally} required={@terms.required}/>
    <div class="order-outlook">
      <Margin tally={order.tally} required={@terms.required}/>
      <StandingBadge standing={@standing}/>
    </div>
  </li>
}
