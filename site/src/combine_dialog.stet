// Where an order's waiting batches are combined, to fill a machine.
import widgets/dialog
import ../../share/regrouping { batch_changed, Chosen, max_combined }
import ../../share/shown_batch { ShownBatch }
import ../../src/floor { Workload }
import ./batch_parts { WashCount }
import ./figures { count_of_pairs }
import ./new_numbers
import ./pause

fn waiting_in(load: Workload) -> List<ShownBatch> {
  load.batches.filter(batch => batch.progress is :waiting(_))
}

// Whether two of its batches are waiting for the same wash.
pub fn has_any_to_combine(load: Workload) -> Bool {
  var washes = Set<Int>()
  for batch in load.batches {
    if batch.progress is :waiting(_) and not washes.add(batch.wash) { return true }
  }

  false
}

pub view CombineDialog(load: Workload, on.close) {
  // This only follows other people's changes after a refusal has told of them. Otherwise a batch
  // could drop out of the choice unnoticed, or a row move under a finger.
  var listed = waiting_in(load)
  var ticked = Set<Int>()
  live chosen = @listed.filter(batch => @ticked.has(batch.number))
  live pairs = @chosen.sum(batch => Int(batch.pairs))

  fn choose_all(wash: Int) {
    numbers = @listed.filter(batch => batch.wash == wash).map(batch => batch.number)
    @ticked = Set.of(numbers[..min(numbers.size, max_combined)])
  }

  fn combine() {
    choices = @chosen.map(batch => Chosen { number: batch.number, pairs: batch.pairs })
    size = count_of_pairs(@pairs)
    made = await pause.after(() => await Server.floor.combine(choices)) catch error {
      if error.code == batch_changed {
        work = await Server.floor.work() catch _ { fail error }
        @listed = work.filter(it => it.order.number == load.order.number).flat_map(waiting_in)
      }

      fail error
    }

    new_numbers.announce("Combined into batch {made.first}, of {size}.")
  }

  <dialog.AlertDialog aria-label="Combine batches" on.close={on.close()}>
    <form
      key={load.order.number}
      on.submit={
        await combine()
        on.close()
      }
    >
      <h2>"Combine batches of order {load.order.number}"</h2>
      <div class="choices">
        for wash in Set.of(@listed.map(batch => Int(batch.wash))) {
          count = @listed.count(batch => batch.wash == wash)
          <div role="group" aria-label="Wash {wash}">
            <div class="wash">
              <WashCount wash={wash} limit={load.order.terms.wash_limit}/>
              if count > 1 {
                <button type="button" class="ghost" on.click={choose_all(wash)}>
                  if count > max_combined {
                    "Choose the first {max_combined}"
                  } else {
                    "Choose all {count}"
                  }
                </button>
              }
            </div>
            for batch in @listed if batch.wash == wash {
              <label class="choice">
                <input
                  type="checkbox"
                  aria-label="Choose batch {batch.number}"
                  checked={@ticked.has(batch.number)}
                  disabled={
                    not @ticked.has(batch.number)
                      and (@chosen.first()?.wash else batch.wash) != batch.wash
                  }
                  on.change={
                    if checked {
                      @ticked.add(batch.number)
                    } else {
                      @ticked.swap_remove(batch.number)
                    }
                  }
                />
                <b>"Batch {batch.number}"</b>
                " {count_of_pairs(batch.pairs)}"
              </label>
            }
          </div>
        }
      </div>
      <p class="total" role="status">
        <b>"{count_of_pairs(@pairs)} chosen"</b>
        ", in {@chosen.size.with_noun("batch", "batches")}."
        if @chosen.size > max_combined { " The most at once is {max_combined}." }
      </p>
      <footer>
        <button type="button" on.click={on.close()}>"Cancel"</button>
        <button class="primary" disabled={@chosen.size < 2 or @chosen.size > max_combined}>
          "Combine them"
        </button>
      </footer>
    </form>
  </dialog.AlertDialog>
}
