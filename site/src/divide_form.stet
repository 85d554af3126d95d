// Where an inspector divides a batch. That can't be undone, so they enter all three counts, and a
// mistyped one shows up as a total that's wrong.
import calls
import drafts
import editing { Draft }
import widgets/dialog
import ../../share/counts { Counts, counts_refused, needs_confirming, Note }
import ../../share/shown_batch { ShownBatch }
import ../../src/floor
import ../../src/ranking { Summary }
import ./count_boxes { Boxes, CountBoxes, counts_in }
import ./divide_refusal { last_refusal }
import ./figures { count_of_pairs }
import ./layout { Field }

pub view DivideForm(batch: ShownBatch, order: Summary) {
  var boxes = Draft<Boxes>.blank()
  live may_rewash = batch.wash < order.terms.wash_limit

  // These two are none while any box can't be read.
  live counts = counts_in(@boxes, @may_rewash)
  live uncounted = @counts.map(counts => batch.pairs - counts.total())

  live refusal = last_refusal(@boxes, batch, order.terms.wash_limit)

  // Returns whether the division was saved. This doesn't take `form`, which a typo would stop even
  // in a box that has been taken away.
  fn divide() -> Bool {
    counted = @counts else return false
    note = @boxes.note.value() else fail calls.invalid("Keep the note to 200 characters.")
    if not @refusal.check(counted) { return false }
    await save(batch.number, order.number, counted, note) catch error {
      if error.code != counts_refused { fail error }
      @refusal.show_from_server(error.message)
      false
    }
  }

  <form
    class="card"
    edits={edit @boxes}
    key={batch.number}
    on.submit={if await divide() { form.reset() }}
  >
    <h2>"Divide its {count_of_pairs(batch.pairs)}"</h2>
    <CountBoxes boxes={edit @boxes} may_rewash={@may_rewash} uncounted={@uncounted}/>
    <Forecast order={order} spoiled={@counts?.spoiled} uncounted={@uncounted}/>
    <Field
      label="What was wrong (optional)"
      value={edit @boxes.note}
      maxlength="200"
      autocomplete="off"
    />
    <drafts.Autosave name="division"/>
    <footer><button class="primary" disabled={@counts is none}>"Divide the batch"</button></footer>
    if @refusal.message is some(reason) { <p class="form-error" role="alert">{reason}</p> }
  </form>
}

// ## Saving

// The server says when to ask first. Returns false if the inspector then goes back to count again.
fn save(batch: Int, order: Int, counts: Counts, note: Note) -> Bool {
  await Server.floor.divide(batch, counts, note, false) catch error {
    if error.code != needs_confirming { fail error }
    if not await confirm_shortfall(order, counts.spoiled) { return false }
    await Server.floor.divide(batch, counts, note, true)
  }

  true
}

fn confirm_shortfall(order: Int, spoiled: Int) -> Bool {
  await dialog.confirm(
    "Spoil {count_of_pairs(spoiled)}?",
    detail: "Order {order} could then no longer be filled. This can't be undone.",
    accept: "Spoil them",
    decline: "Count again",
    is_destructive: true,
  )
}

// ## What the counts would come to

view Forecast(order: Summary, spoiled: Int?, uncounted: Int?) {
  <div class="forecast compact" role="status">
    if spoiled is some(lost) and uncounted is some(left) {
      <p class.success={left == 0} class.danger={left < 0}><b>{describe_count(left)}</b></p>
      if lost > 0 and left >= 0 {
        spare = order.tally.spare(order.terms.required) - lost
        <p class.danger={spare < 0}>{describe_margin(spare)}</p>
      }
    } else {
      <p class="danger"><b>"A count needs retyping."</b></p>
    }
  </div>
}

fn describe_count(uncounted: Int) -> Text {
  if uncounted == 0 { return "Every pair is counted." }
  if uncounted < 0 { return "That's {count_of_pairs(-uncounted)} too many." }
  "{count_of_pairs(uncounted)} left to count."
}

fn describe_margin(spare: Int) -> Text {
  if spare < 0 { return "The order will be {count_of_pairs(-spare)} short." }
  "The order will have {count_of_pairs(spare)} to spare."
}
