// The pieces that describe a batch, wherever it's drawn.
import icons { Icon }
import widgets/relative_time { RelativeTime }
import ../../share/regrouping { verb_for }
import ../../share/shown_batch { Progress, ShownBatch }

// Which wash a batch is on, with a drop for each wash that the fabric can bear.
pub view WashCount(wash: Int, limit: Int) {
  <span class="wash-count" class.is-last={wash == limit}>
    <span class="drops" aria-hidden="true">
      for drop in 1..=limit { <i class.is-used={drop <= wash}></i> }
    </span>
    <span>"Wash {wash} of {limit}"</span>
  </span>
}

// The last thing that happened to a batch.
pub view LastStep(progress: Progress) {
  live step: (Text, Moment) = match progress {
    :waiting(since) => ("Queued", since)
    :washing(started) => ("Started by {started.name}", started.at)
    :washed(finished) => ("Washed by {finished.name}", finished.at)
    :divided(verdict) => ("Divided by {verdict.inspected.name}", verdict.inspected.at)
    :replaced(next) => ("{verb_for(next.first, next.last)} by {next.made.name}", next.made.at)
  }

  <span class="last-step">"{@step.0} " <RelativeTime at={@step.1} is_past={true}/></span>
}

pub view InspectorNote(note: Str, from: Int? = none) {
  if not note.is_blank() {
    <p class="note">
      <Icon name={icons.message_square_text}/>
      <span>
        {note}
        if from is some(batch) { " " <span class="origin">"(from batch {batch})"</span> }
      </span>
    </p>
  }
}

// Why a batch's pairs were sent back.
pub view BatchNotes(batch: ShownBatch) {
  <InspectorNote note={batch.sent_back_for}/>
  for carried in batch.carried_notes {
    <InspectorNote note={carried.note} from={carried.batch}/>
  }
  if batch.notes_left_out > 0 {
    <a class="note" href="/batches/{batch.number}">
      {batch.notes_left_out.with_noun("more note", "more notes")}
    </a>
  }
}
