// Where an inspector divides a batch. That can't be undone, so they enter all three counts, and a
// mistyped one shows up as a total that's wrong.
import calls
import drafts
import editing { Draft }
import icons { Icon }
import widgets/dialog
import ../../share/counts { Counts, counts_refused, needs_confirming, Note }
import ../../share/shown_batch { ShownBatch }
import ../../share/tally { Count }
import ../../src/floor
import ../../src/ranking { Summary }
import ./figures { count_of_pairs }
import ./layout { Field }

// A draft of this keeps whatever is typed. A plain `Count?` can't tell a typo from an empty box.
data Boxes { passed: Count?, rewashed: Count?, spoiled: Count?, note: Note = "" }

pub view DivideForm(batch: ShownBatch, order: Summary) {
  var boxes = Draft<Boxes>.blank()

  // Why the counts were last refused. As a failure, that would be shown until the next press.
  var refusal: Text? = none

  live may_rewash = batch.wash < order.terms.wash_limit

  // These two are none while any box can't be read.
  live counts = counts_in(@boxes, @may_rewash)
  live uncounted = @counts.map(counts => batch.pairs - counts.total())

  live spare = order.tally.spare(order.terms.required)

  live objection = @counts?.refusal(batch.pairs, batch.wash, order.terms.wash_limit)

  task drop_refusal {
    restart on count_in(@boxes.passed), count_in(@boxes.rewashed), count_in(@boxes.spoiled)

    @refusal = none
  }

  // The server's refusal can get here before the planner's change that caused it, and has to
  // outlast that. It may be about the box that the change takes away.
  task drop_untrue_refusal {
    restart on batch.pairs, @may_rewash

    of_all_boxes = counts_in(@boxes, true)?.refusal(batch.pairs, batch.wash, order.terms.wash_limit)
    if @refusal != @objection and @refusal != of_all_boxes { @refusal = none }
  }

  // Returns whether the division was saved. This doesn't take `form`, which a typo would stop even
  // in a box that has been taken away.
  fn divide() -> Bool {
    counted = @counts else return false
    note = @boxes.note.value() else fail calls.invalid("Keep the note to 200 characters.")
    @refusal = @objection
    if @refusal is not none { return false }
    await send(counted, note) catch error {
      if error.code != counts_refused { fail error }
      @refusal = error.message
      false
    }
  }

  fn send(counted: Counts, note: Note) -> Bool {
    await Server.floor.divide(batch.number, counted, note, false) catch error {
      if error.code != needs_confirming { fail error }
      is_sure = await dialog.confirm(
        "Spoil {count_of_pairs(counted.spoiled)}?",
        detail: "Order {order.number} could then no longer be filled. This can't be undone.",
        accept: "Spoil them",
        decline: "Count again",
        is_destructive: true,
      )
      if not is_sure { return false }
      await Server.floor.divide(batch.number, counted, note, true)
    }

    true
  }

  <form
    class="card"
    edits={edit @boxes}
    key={batch.number}
    on.submit={if await divide() { form.reset() }}
  >
    <h2>"Divide its {count_of_pairs(batch.pairs)}"</h2>
    <div class="piles">
      <Pile label="Spoiled" kind="spoiled" box={edit @boxes.spoiled} uncounted={@uncounted}/>
      if @may_rewash {
        <Pile label="Wash again" kind="rewashed" box={edit @boxes.rewashed} uncounted={@uncounted}/>
      } else {
        <p class="pile closed muted">
          <Icon name={icons.ban}/>"This fabric can't bear another wash."
        </p>
      }
      <Pile label="Passed" kind="passed" box={edit @boxes.passed} uncounted={@uncounted}/>
    </div>
    <div class="forecast compact" role="status">
      if @counts is some(counts) and @uncounted is some(uncounted) {
        <p class.success={uncounted == 0} class.danger={uncounted < 0}>
          <b>{describe_count(uncounted)}</b>
        </p>
        if counts.spoiled > 0 and uncounted >= 0 {
          <p class.danger={@spare < counts.spoiled}>{describe_margin(@spare - counts.spoiled)}</p>
        }
      } else {
        <p class="danger"><b>"A count needs retyping."</b></p>
      }
    </div>
    <Field
      label="What was wrong (optional)"
      value={edit @boxes.note}
      maxlength="200"
      autocomplete="off"
    />
    <drafts.Autosave name="division"/>
    <footer><button class="primary" disabled={@counts is none}>"Divide the batch"</button></footer>
    if @refusal is some(reason) { <p class="form-error" role="alert">{reason}</p> }
  </form>
}

// An empty box means 0. This is none if the box holds anything that isn't a count.
fn count_in(box: Draft<Count?>) -> Count? {
  if box.is_on() { box.value() } else { 0 }
}

fn counts_in(boxes: Draft<Boxes>, may_rewash: Bool) -> Counts? {
  Counts {
    passed: try count_in(boxes.passed),
    rewashed: if may_rewash { try count_in(boxes.rewashed) } else { 0 },
    spoiled: try count_in(boxes.spoiled),
  }
}

fn describe_count(uncounted: Int) -> Text {
  if uncounted == 0 { return "Every pair is counted." }
  if uncounted < 0 { return "That's {count_of_pairs(-uncounted)} too many." }
  "{count_of_pairs(uncounted)} left to count."
}

fn describe_margin(spare: Int) -> Text {
  if spare < 0 { return "The order will be {count_of_pairs(-spare)} short." }
  "The order will have {count_of_pairs(spare)} to spare."
}

// One of the three counts, with buttons that are big enough for a finger.
view Pile(label: Str, kind: Literal, edit box: Draft<Count?>, uncounted: Int?) {
  live count = count_in(@box)
  live rest = uncounted else 0  // There's no rest to give while any box can't be read.

  fn add(pairs: Int) {
    if @count is some(count) and Count.of(count + pairs) is some(sum) { @box.set(sum) }
  }

  <div class="pile {kind}">
    <div>
      <label>
        {label}
        <input
          inputmode="numeric"
          placeholder="0"
          autocomplete="off"
          value={edit @box}
          aria-invalid={@count is none}
          aria-describedby={if @count is none { "{kind}-wanted" }}
        />
      </label>
    </div>
    if @count is none {
      <small id="{kind}-wanted" class="field-error">
        "Enter a whole number of pairs, from 0 to 1,000,000."
      </small>
    }
    <div class="steps">
      <button
        type="button"
        class="icon"
        aria-label="{label}: one fewer"
        disabled={@count is none or @count == 0}
        on.click={add(-1)}
      >
        <Icon name={icons.minus}/>
      </button>
      <button
        type="button"
        class="icon"
        aria-label="{label}: one more"
        disabled={@count is none}
        on.click={add(1)}
      >
        <Icon name={icons.plus}/>
      </button>
      <button
        type="button"
        aria-label="{label}: the rest"
        disabled={@rest <= 0}
        on.click={add(@rest)}
      >
        "The rest"
      </button>
    </div>
  </div>
}
