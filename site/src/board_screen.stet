// The first screen, which lists the orders.
import ../../src/orders
import ./layout { Layout }

view BoardScreen() at "/" in Layout {
  live board = await Server.orders.board()

  <header>
    <h1>"Orders"</h1>
    <button on.click={Server.sign_out("/")}>"Sign out"</button>
  </header>
  <ul class="list">
    for order in @board {
      <li>"{order.terms.customer}: {order.terms.required} of {order.tally.received}"</li>
    }
  </ul>
}
