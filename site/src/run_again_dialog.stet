// Where a washer is asked before a batch is run again.
import calls { Seen }
import widgets/dialog
import ../../src/floor { Wash }
import ./pause

// The wash that was under way when they pressed. Their answer is for that one, whatever the screen
// shows by then.
pub data Rerun { seen: Wash, wash: Int, wash_limit: Int }

// `dialog.confirm` drops its question once the button has gone, and can't say what has happened.
pub view RunAgainDialog(rerun: Rerun, on.close) {
  <dialog.AlertDialog aria-label="Run a batch again" on.close={on.close()}>
    <form
      key={rerun.seen.batch}
      on.submit={
        // allow(unchecked-edit): no refresh changes `rerun`, which is what the question shows.
        await pause.after(() => await Server.floor.run_again(Seen.of(rerun.seen)))
        on.close()
      }
    >
      <h2>"Run batch {rerun.seen.batch} again?"</h2>
      <p>
        "That ends wash {rerun.wash}, and starts wash {rerun.wash + 1} of {rerun.wash_limit}."
        " This can't be undone."
      </p>
      <footer>
        <button type="button" on.click={on.close()}>"Cancel"</button>
        <button class="primary">"Run it again"</button>
      </footer>
    </form>
  </dialog.AlertDialog>
}
