// Where an inspector divides a batch. That can't be undone, so they enter all three counts, and a
// mistyped one shows up as a total that's wrong.
import calls
import icons { Icon }
import widgets/dialog
import ../../share/split { Note, Split }
import ../../share/tally { Count }
import ../../src/floor
import ../../src/ranking { Summary }
import ../../src/shown { ShownBatch }
import ./figures { count_of_pairs }
import ./layout { Field }

pub view DivideForm(batch: ShownBatch, order: Summary) {
  var passed: Count? = none
  var rewashed: Count? = none
  var spoiled: Count? = none

  live may_rewash = batch.wash < order.terms.wash_limit
  live split = Split {
    passed: @passed else 0,
    rewashed: if @may_rewash { @rewashed else 0 } else { 0 },
    spoiled: @spoiled else 0,
  }

  live uncounted = batch.pairs - @split.total()
  live spare = order.tally.spare(order.terms.required)

  action divide(note: Note) {
    skip if running

    counted = copy @split
    if counted.refusal(batch.pairs, batch.wash, order.terms.wash_limit) is some(reason) {
      fail calls.invalid(reason)
    }

    if 0 <= @spare < counted.spoiled {
      is_sure = await dialog.confirm(
        "Spoil {count_of_pairs(counted.spoiled)}?",
        detail: "Order {order.number} could then no longer be filled. This can't be undone.",
        accept: "Spoil them",
        decline: "Count again",
        is_destructive: true,
      )
      if not is_sure { return }
    }

    await Server.floor.divide(batch.number, counted, note)
  }

  <form class="card" on.submit={divide(form)}>
    <h2>"Divide its {count_of_pairs(batch.pairs)}"</h2>
    <div class="piles">
      <Pile label="Spoiled" kind="spoiled" count={edit @spoiled} uncounted={@uncounted}/>
      if @may_rewash {
        <Pile label="Wash again" kind="rewashed" count={edit @rewashed} uncounted={@uncounted}/>
      } else {
        <p class="pile closed muted">
          <Icon name={icons.ban}/>"This fabric can't bear another wash."
        </p>
      }
      <Pile label="Passed" kind="passed" count={edit @passed} uncounted={@uncounted}/>
    </div>
    <div class="forecast compact" role="status">
      <p class.success={@uncounted == 0} class.danger={@uncounted < 0}>
        <b>{describe_count(@uncounted)}</b>
      </p>
      if @split.spoiled > 0 and @uncounted >= 0 {
        <p class.danger={@spare < @split.spoiled}>{describe_margin(@spare - @split.spoiled)}</p>
      }
    </div>
    <Field label="What was wrong (optional)" name="note" maxlength="200" autocomplete="off"/>
    <footer><button class="primary">"Divide the batch"</button></footer>
  </form>
}

fn describe_count(uncounted: Int) -> Text {
  if uncounted == 0 { return "Every pair is counted." }
  if uncounted < 0 { return "That's {count_of_pairs(-uncounted)} too many." }
  "{count_of_pairs(uncounted)} left to count."
}

fn describe_margin(spare: Int) -> Text {
  if spare < 0 { return "The order will be {count_of_pairs(-spare)} short." }
  "The order will have {count_of_pairs(spare)} to spare."
}

// One of the three counts, with buttons that are big enough for a finger.
view Pile(label: Str, kind: Literal, edit count: Count?, uncounted: Int) {
  fn add(pairs: Int) {
    if Count.of((@count else 0) + pairs) is some(sum) { @count = sum }
  }

  <div class="pile {kind}">
    <div>
      <label>
        {label} <input inputmode="numeric" placeholder="0" autocomplete="off" value={edit @count}/>
      </label>
    </div>
    <div class="steps">
      <button
        type="button"
        class="icon"
        aria-label="{label}: one fewer"
        disabled={(@count else 0) == 0}
        on.click={add(-1)}
      >
        <Icon name={icons.minus}/>
      </button>
      <button type="button" class="icon" aria-label="{label}: one more" on.click={add(1)}>
        <Icon name={icons.plus}/>
      </button>
      <button
        type="button"
        aria-label="{label}: the rest"
        disabled={uncounted <= 0}
        on.click={add(uncounted)}
      >
        "The rest"
      </button>
    </div>
  </div>
}
