// The first screen, which lists the orders.
import ../../src/orders
import ./layout { Shell }

view BoardScreen() at "/" in Shell {
  live board = await Server.orders.board()

  <header>
    <h1>"Orders"</h1>
  </header>
  <ul class="list">
    for order in @board {
      <li>"{order.terms.customer}: {order.terms.required} of {order.tally.received}"</li>
    }
  </ul>
}
