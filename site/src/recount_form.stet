// Where a planner corrects the count of a batch, before or after its first wash.
import calls { Edit }
import editing { Draft }
import ../../share/shown_batch { ShownBatch }
import ../../share/tally { Count }
import ../../src/orders
import ./layout { Field }
import ./pause

pub view RecountForm(batch: ShownBatch, on.saved) {
  live counted: Count = batch.pairs
  var draft = Draft.of(@counted)

  <form
    class="card"
    edits={edit @draft}
    key={batch.number}
    on.submit={
      await Server.orders.recount(batch.number, form)
      pause.begin()
      await on.saved()
    }
  >
    <h2>"Was it miscounted?"</h2>
    <Field label="Pairs in this batch" inputmode="numeric" value={edit @draft} required/>
    <p class="muted hint">
      "This corrects the order's number received too."
      if batch.progress is :waiting(_) { " Enter 0 to remove the batch." }
    </p>
    <footer><button>"Save the count"</button></footer>
  </form>
}
