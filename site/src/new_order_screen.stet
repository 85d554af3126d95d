// Where a planner enters an order.
import editing { Draft }
import router
import widgets/toasts
import ../../src/account
import ../../src/orders { NewOrder }
import ./figures { count_of_pairs }
import ./layout { Shell }
import ./order_forms { DeliveryFields, TermsFields }

view NewOrderScreen() at "/orders/new" in Shell {
  live me = await Server.account.me()

  <title>"New order"</title>
  <header><h1>"New order"</h1></header>
  if @me.duties.has(:plan) {
    <NewOrderForm/>
  } else {
    <p class="empty">"Only a planner can enter an order."</p>
  }
}

view NewOrderForm() {
  var draft = Draft<NewOrder>.blank()

  <form
    class="card long-form"
    edits={edit @draft}
    key={1}
    on.submit={
      number = await Server.orders.enter(form)
      form.reset()
      toasts.show("Order {number} is ready to wash.", kind: :success)
      router.push("/orders/{number}")
    }
  >
    <h2>"What's wanted"</h2>
    <TermsFields terms={edit @draft.terms}/>
    <h2>"What has arrived"</h2>
    <DeliveryFields delivery={edit @draft.delivery}/>
    if @draft.delivery.pairs.value() is some(received)
        and @draft.terms.required.value() is some(required) {
      <p class="alert" class.danger={received < required} role="status">
        if received < required {
          "This order will be {count_of_pairs(required - received)} short until more arrive."
        } else {
          "This order can lose {count_of_pairs(received - required)} and still be filled."
        }
      </p>
    }
    <footer>
      <button type="button" on.click={router.push("/")}>"Cancel"</button>
      <button class="primary">"Enter the order"</button>
    </footer>
  </form>
}
