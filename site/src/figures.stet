// An order's figures, in the same words and colors on every screen.
import locale
import time
import ../../share/tally { Standing, Tally }
import ../../share/terms { Pairs }

pub fn count_of_pairs(count: Int) -> Text {
  if count == 1 { "1 pair" } else { "{count.with_commas()} pairs" }
}

pub view StandingBadge(standing: Standing) {
  <span class="badge {standing.tone}">{standing.label}</span>
}

// How many more losses an order can take.
pub view Margin(tally: Tally, required: Pairs) {
  live spare = tally.spare(required)
  live standing = tally.standing(required)

  <p class="margin {@standing.tone}">
    match @standing {
      :short => { <b>{@spare.abs().with_commas()}</b> " short" }
      :filled => {
        <b>{(tally.passed - required).with_commas()}</b> " extra passed"
      }
      :tight | :on_track => { <b>{@spare.with_commas()}</b> " more can be lost" }
    }
  </p>
}

// The same, where there's only room for a word or two.
pub view MarginBadge(tally: Tally, required: Pairs) {
  live spare = tally.spare(required)
  live standing = tally.standing(required)

  <span class="badge {@standing.tone}">
    match @standing {
      :short => "{@spare.abs().with_commas()} short"
      :filled => "Filled"
      :tight | :on_track => "{@spare.with_commas()} to spare"
    }
  </span>
}

// Passed pairs fill the bar from one end, and spoiled ones eat into it from the other. The order is
// short once those cross the mark for the number required.
pub view TallyBar(tally: Tally, required: Pairs) {
  live whole = max(tally.received, required)

  <div class="tally">
    <div class="bar" aria-hidden="true">
      <span class="passed" style.width="{percent(tally.passed, @whole)}%"></span>
      <span class="unfinished" style.width="{percent(tally.unfinished, @whole)}%"></span>
      <span class="spoiled" style.width="{percent(tally.spoiled, @whole)}%"></span>
      <span class="mark" style.inset-inline-start="{percent(required, @whole)}%"></span>
    </div>
    <p class="legend">
      <span class="key passed">"{tally.passed.with_commas()} passed"</span>
      <span class="key unfinished">"{tally.unfinished.with_commas()} unfinished"</span>
      <span class="key spoiled">"{tally.spoiled.with_commas()} spoiled"</span>
      <span class="key mark">
        "{required.with_commas()} required of {tally.received.with_commas()} received"
      </span>
    </p>
  </div>
}

pub fn percent(part: Int, whole: Int) -> F64 {
  if whole == 0 { 0.0 } else { F64(part) * 100.0 / F64(whole) }
}

// The board may stay open on a wall for days, so this keeps up with the calendar.
var today = locale.local_date(Clock.now())

task follow_calendar {
  loop {
    await sleep(1m)
    @today = locale.local_date(Clock.now())
  }
}

// `is_pressing` says that the order still needs pairs, so that a date that has passed matters.
pub view DueDate(due: time.Date, is_pressing: Bool) {
  live is_late = is_pressing and @today is some(day) and due < day

  <span class="due" class.danger={@is_late}>
    if @is_late { "Overdue since " } else { "Due " }
    {locale.date(due)}
  </span>
}
