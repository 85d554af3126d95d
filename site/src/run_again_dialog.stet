// Where a washer is asked before a batch is run again.
import calls { Seen }
import widgets/dialog
import ../../src/floor { Wash }
import ./pause

// The wash that was under way when they pressed. Their answer is for that one, whatever the screen
// shows by then.
data Rerun { seen: Seen<Wash>, wash: Int, wash_limit: Int }

// This isn't kept in the batch's row, so that the dialog can say what happened if the row has gone.
// `dialog.confirm` would drop its question then.
var asked: Rerun? = none

pub fn ask(seen: Seen<Wash>, wash: Int, wash_limit: Int) {
  @asked = Rerun { seen, wash, wash_limit }
}

// Each screen that has a washer's buttons draws this. The layout can't, since it outlasts a screen.
pub view RunAgainDialog() {
  task close_with_screen {
    on_exit(() => { @asked = none })
    await until false
  }

  if @asked is some(rerun) { <Question rerun={rerun} on.close={@asked = none}/> }
}

view Question(rerun: Rerun, on.close) {
  <dialog.AlertDialog aria-label="Run a batch again" on.close={on.close()}>
    <form
      key={rerun.seen.value.batch}
      on.submit={
        await pause.after(() => await Server.floor.run_again(rerun.seen))
        on.close()
      }
    >
      <h2>"Run batch {rerun.seen.value.batch} again?"</h2>
      <p>
        "That ends wash {rerun.wash}, and starts wash {rerun.wash + 1} of {rerun.wash_limit}."
        " This can't be undone."
      </p>
      <footer>
        <button type="button" on.click={on.close()}>"Cancel"</button>
        <button class="primary">"Run it again"</button>
      </footer>
    </form>
  </dialog.AlertDialog>
}
