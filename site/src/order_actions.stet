// What a planner can do to an order.
import calls { Seen }
import editing { Draft }
import icons { Icon }
import widgets/dialog
import ../../share/delivery { Delivery }
import ../../src/orders
import ../../src/ranking { Summary }
import ./figures { count_of_pairs }
import ./order_forms { DeliveryFields, TermsFields }

type OpenForm = delivery | terms

pub view OrderActions(order: Summary) {
  var open_form: OpenForm? = none

  // A handler keeps the `order` that it began with, so Close is for the one that was asked about.
  fn set_closed(is_closed: Bool) {
    // allow(unchecked-edit): what the screen showed before that doesn't matter.
    await Server.orders.set_closed(Seen.of(order), is_closed)
  }

  <div class="row">
    if order.is_closed {
      <button on.click={await set_closed(false)}>
        <Icon name={icons.archive_restore}/>"Reopen"
      </button>
    } else {
      <button class="ghost" on.click={if await confirm_closing(order) { await set_closed(true) }}>
        <Icon name={icons.archive}/>"Close"
      </button>
      <button class="ghost" on.click={@open_form = :terms}>
        <Icon name={icons.pencil}/>"Edit"
      </button>
      <button class="primary" on.click={@open_form = :delivery}>
        <Icon name={icons.package_plus}/>"Receive more"
      </button>
    }
  </div>
  match @open_form {
    some(:delivery) => <DeliveryDialog order={order} on.close={@open_form = none}/>
    some(:terms) => <TermsDialog order={order} on.close={@open_form = none}/>
    none => {}
  }
}

fn confirm_closing(order: Summary) -> Bool {
  (tally, required) = (order.tally, order.terms.required)
  var detail: Text = "{count_of_pairs(tally.passed)} passed, of {required.with_commas()} required."
  if tally.unfinished > 0 {
    detail += " Nobody will be able to work on the unfinished {count_of_pairs(tally.unfinished)}."
  }

  await dialog.confirm(
    "Close order {order.number}?",
    detail: "{detail} You can reopen it.",
    accept: "Close the order",
  )
}

view DeliveryDialog(order: Summary, on.close) {
  var draft = Draft<Delivery>.blank()

  <dialog.AlertDialog aria-label="Receive more pairs" on.close={on.close()}>
    <form
      edits={edit @draft}
      key={order.number}
      on.submit={
        await Server.orders.receive(order.number, form)
        form.reset()
        on.close()
      }
    >
      <h2>"Receive more pairs"</h2>
      <DeliveryFields delivery={edit @draft}/>
      <footer>
        <button type="button" on.click={on.close()}>"Cancel"</button>
        <button class="primary">"Add to the order"</button>
      </footer>
    </form>
  </dialog.AlertDialog>
}

view TermsDialog(order: Summary, on.close) {
  var draft = Draft.of(order.terms)

  <dialog.AlertDialog class="wide-dialog" aria-label="Edit the order" on.close={on.close()}>
    <form
      edits={edit @draft}
      key={order.number}
      on.submit={
        await Server.orders.revise(order.number, form)
        on.close()
      }
    >
      <h2>"Edit order {order.number}"</h2>
      <TermsFields terms={edit @draft}/>
      <footer>
        <button type="button" on.click={on.close()}>"Cancel"</button>
        <button class="primary">"Save"</button>
      </footer>
    </form>
  </dialog.AlertDialog>
}
