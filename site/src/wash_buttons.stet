// What a washer can do with a batch, on the floor and on its own screen.
import calls { Seen }
import icons { Icon }
import ../../share/shown_batch { ShownBatch }
import ../../src/floor { Wash }
import ../../src/state { Duty }
import ./pause
import ./run_again_dialog

pub view WashButtons(batch: ShownBatch, wash_limit: Int, duties: List<Duty>) {
  if not duties.has(:wash) { return }

  // Each wash gets new buttons, so one that's held down during a wash can't be let go on the next.
  if batch.progress is :waiting(_) {
    <pause.Button
      key={batch.wash}
      aria-label="Start batch {batch.number}"
      on.save={await Server.floor.start_wash(shown_wash(batch))}
    >
      <Icon name={icons.play}/>"Start"
    </pause.Button>
  }
  if batch.progress is :washing(_) {
    <div class="endings" key={batch.wash}>
      <pause.Button
        class="ghost icon put-back"
        aria-label="Put back batch {batch.number}"
        data-tip="Put it back, if it was started by mistake"
        on.save={await Server.floor.put_back(shown_wash(batch))}
      >
        <Icon name={icons.undo_2}/>
      </pause.Button>
      if batch.wash < wash_limit {
        <button
          aria-label="Run again batch {batch.number}"
          on.click={run_again_dialog.ask(shown_wash(batch), batch.wash, wash_limit)}
        >
          "Run again"
        </button>
      }
      <pause.Button
        aria-label="Finish batch {batch.number}"
        on.save={await Server.floor.finish_wash(shown_wash(batch))}
      >
        <Icon name={icons.check}/>"Finish"
      </pause.Button>
    </div>
  }
}

fn shown_wash(batch: ShownBatch) -> Seen<Wash> {
  // allow(unchecked-edit): a press is for the wash that's shown, whatever was shown before.
  Seen.of(Wash {
    batch: batch.number,
    started_at: if batch.progress is :washing(start) { start.at } else { none },
    times_run_again: batch.times_run_again,
  })
}
