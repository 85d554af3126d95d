// The pieces that describe a batch, wherever it's drawn.
import calls { Seen }
import icons { Icon }
import widgets/relative_time { RelativeTime }
import ../../share/regrouping { verb_for }
import ../../share/shown_batch { Progress, ShownBatch }
import ../../src/floor { Wash }
import ../../src/state { Duty }
import ./pause
import ./run_again_dialog { Rerun }

// Which wash a batch is on, with a drop for each wash that the fabric can bear.
pub view WashCount(wash: Int, limit: Int) {
  <span class="wash-count" class.is-last={wash == limit}>
    <span class="drops" aria-hidden="true">
      for drop in 1..=limit { <i class.is-used={drop <= wash}></i> }
    </span>
    <span>"Wash {wash} of {limit}"</span>
  </span>
}

// The last thing that happened to a batch.
pub view LastStep(progress: Progress) {
  live step: (Text, Moment) = match progress {
    :waiting(since) => ("Queued", since)
    :washing(started) => ("Started by {started.name}", started.at)
    :washed(finished) => ("Washed by {finished.name}", finished.at)
    :divided(verdict) => ("Divided by {verdict.inspected.name}", verdict.inspected.at)
    :replaced(next) => ("{verb_for(next.first, next.last)} by {next.made.name}", next.made.at)
  }

  <span class="last-step">"{@step.0} " <RelativeTime at={@step.1} is_past={true}/></span>
}

pub view InspectorNote(note: Str, from: Int? = none) {
  if not note.is_blank() {
    <p class="note">
      <Icon name={icons.message_square_text}/>
      <span>
        {note}
        if from is some(batch) { " " <span class="origin">"(from batch {batch})"</span> }
      </span>
    </p>
  }
}

// Why a batch's pairs were sent back.
pub view BatchNotes(batch: ShownBatch) {
  <InspectorNote note={batch.sent_back_for}/>
  for carried in batch.carried_notes {
    <InspectorNote note={carried.note} from={carried.batch}/>
  }
  if batch.notes_left_out > 0 {
    <a class="note" href="/batches/{batch.number}">
      {batch.notes_left_out.with_noun("more note", "more notes")}
    </a>
  }
}

type Step = start | put_back | finish

// What a washer can do with this batch now. Key it by the batch's wash, so that a button that's
// held down during one wash can't be let go on the next.
pub view WashButtons(batch: ShownBatch, wash_limit: Int, duties: List<Duty>, on.run_again: Rerun) {
  live seen = Wash {
    batch: batch.number,
    started_at: if batch.progress is :washing(start) { start.at } else { none },
    times_run_again: batch.times_run_again,
  }

  // Stet would drop the quickest second press without a word. During a pause, `press` says why.
  // This is set as a pointer goes down, so that a pause doesn't redraw every row on the floor.
  var quick_presses: Literal? = none

  fn expect_press() {
    @quick_presses = if pause.is_on { "" } else { none }
  }

  fn press(step: Step) {
    pause.check()

    // allow(unchecked-edit): a press is for the wash that's shown, whatever was shown before.
    wash = Seen.of(@seen)
    await pause.after(() => match step {
      :start => await Server.floor.start_wash(wash)
      :put_back => await Server.floor.put_back(wash)
      :finish => await Server.floor.finish_wash(wash)
    })
  }

  if not duties.has(:wash) { return }
  if batch.progress is :waiting(_) {
    <button
      aria-label="Start batch {batch.number}"
      data-allow-double-press={@quick_presses}
      on.pointerdown={expect_press()}
      on.click={await press(:start)}
    >
      <Icon name={icons.play}/>"Start"
    </button>
  }
  if batch.progress is :washing(_) {
    <div class="endings" on.pointerdown={expect_press()}>
      <button
        class="ghost icon put-back"
        aria-label="Put back batch {batch.number}"
        data-tip="Put it back, if it was started by mistake"
        data-allow-double-press={@quick_presses}
        on.click={await press(:put_back)}
      >
        <Icon name={icons.undo_2}/>
      </button>
      if batch.wash < wash_limit {
        <button
          aria-label="Run again batch {batch.number}"
          on.click={on.run_again(Rerun { seen: @seen, wash: batch.wash, wash_limit })}
        >
          "Run again"
        </button>
      }
      <button
        aria-label="Finish batch {batch.number}"
        data-allow-double-press={@quick_presses}
        on.click={await press(:finish)}
      >
        <Icon name={icons.check}/>"Finish"
      </button>
    </div>
  }
}
