// Where a waiting batch is split, to fit a smaller machine.
import editing { Draft }
import widgets/dialog
import ../../share/delivery { Delivery, max_batches_at_once }
import ../../share/regrouping { batch_changed, Chosen }
import ../../share/terms { Pairs }
import ../../src/floor
import ./figures { count_of_pairs }
import ./layout { Field }
import ./new_numbers
import ./order_forms { describe_batches }
import ./pause

data Loading { batch_size: Pairs }

pub view SplitDialog(choice: Chosen, on.close) {
  // This follows a recount only once they've been told of it.
  var pairs: Pairs = choice.pairs
  var draft = Draft<Loading>.blank()

  fn split(loading: Loading) {
    sizes = describe_batches(Delivery { pairs: @pairs, batch_size: loading.batch_size })
    chosen = Chosen { ..choice, pairs: @pairs }
    made = await pause.after(
      () => await Server.floor.split_batch(chosen, loading.batch_size)
    ) catch error {
      if error.code == batch_changed {
        found = await Server.floor.one(choice.number) catch _ { fail error }
        @pairs = found.batch.pairs
      }

      fail error
    }

    new_numbers.announce("{made.describe()}. That's {sizes}.")
  }

  <dialog.AlertDialog aria-label="Split a batch" on.close={on.close()}>
    <form
      edits={edit @draft}
      key={choice.number}
      on.submit={
        await split(form)
        form.reset()
        on.close()
      }
    >
      <h2>"Split batch {choice.number}, of {count_of_pairs(@pairs)}"</h2>
      <Field
        label="Pairs per batch"
        inputmode="numeric"
        value={edit @draft.batch_size}
        required
        autofocus
      />
      <p class="muted hint" role="status">{outlook(@pairs, @draft.batch_size.value())}</p>
      <footer>
        <button type="button" on.click={on.close()}>"Cancel"</button>
        <button class="primary">"Split the batch"</button>
      </footer>
    </form>
  </dialog.AlertDialog>
}

fn outlook(pairs: Pairs, typed: Pairs?) -> Text {
  least = pairs.ceil_div(max_batches_at_once)
  if typed is some(batch_size) and least <= batch_size < pairs {
    return "That makes {describe_batches(Delivery { pairs, batch_size })}."
  }

  "Enter from {least.with_commas()} to {(pairs - 1).with_commas()}."
}
