// The boxes in which an inspector types the three counts, and how they're read.
import editing { Draft }
import icons { Icon }
import ../../share/counts { Counts, Note }
import ../../share/tally { Count }

// A draft of this keeps whatever is typed. A plain `Count?` can't tell a typo from an empty box.
pub data Boxes { passed: Count?, rewashed: Count?, spoiled: Count?, note: Note = "" }

// An empty box means 0. This is none if the box holds anything that isn't a count.
pub fn count_in(box: Draft<Count?>) -> Count? {
  if box.is_on() { box.value() } else { 0 }
}

// This is none while any box can't be read. One that has been taken away counts as empty.
pub fn counts_in(boxes: Draft<Boxes>, may_rewash: Bool) -> Counts? {
  Counts {
    passed: try count_in(boxes.passed),
    rewashed: if may_rewash { try count_in(boxes.rewashed) } else { 0 },
    spoiled: try count_in(boxes.spoiled),
  }
}

pub view CountBoxes(edit boxes: Draft<Boxes>, may_rewash: Bool, uncounted: Int?) {
  <div class="piles">
    <Pile label="Spoiled" kind="spoiled" box={edit @boxes.spoiled} uncounted={uncounted}/>
    if may_rewash {
      <Pile label="Wash again" kind="rewashed" box={edit @boxes.rewashed} uncounted={uncounted}/>
    } else {
      <p class="pile closed muted">
        <Icon name={icons.ban}/>"This fabric can't bear another wash."
      </p>
    }
    <Pile label="Passed" kind="passed" box={edit @boxes.passed} uncounted={uncounted}/>
  </div>
}

// One of the three counts, with buttons that are big enough for a finger.
view Pile(label: Str, kind: Literal, edit box: Draft<Count?>, uncounted: Int?) {
  live count = count_in(@box)
  live rest = uncounted else 0  // There's no rest to give while any box can't be read.

  fn add(pairs: Int) {
    if @count is some(count) and Count.of(count + pairs) is some(sum) { @box.set(sum) }
  }

  <div class="pile {kind}">
    <div>
      <label>
        {label}
        <input
          inputmode="numeric"
          placeholder="0"
          autocomplete="off"
          value={edit @box}
          aria-invalid={@count is none}
          aria-describedby={if @count is none { "{kind}-wanted" }}
        />
      </label>
    </div>
    if @count is none {
      <small id="{kind}-wanted" class="field-error">
        "Enter a whole number of pairs, from 0 to 1,000,000."
      </small>
    }
    <div class="steps">
      <button
        type="button"
        class="icon"
        aria-label="{label}: one fewer"
        disabled={@count is none or @count == 0}
        on.click={add(-1)}
      >
        <Icon name={icons.minus}/>
      </button>
      <button
        type="button"
        class="icon"
        aria-label="{label}: one more"
        disabled={@count is none}
        on.click={add(1)}
      >
        <Icon name={icons.plus}/>
      </button>
      <button
        type="button"
        aria-label="{label}: the rest"
        disabled={@rest <= 0}
        on.click={add(@rest)}
      >
        "The rest"
      </button>
    </div>
  </div>
}
