// A change moves the buttons, and nobody can tell whether the next press was meant for the one that
// it lands on. So a screen takes no Start, Put back or Finish for a second after one of its own.
import calls
import router

// The floor is the same screen whatever its search and lane.
live screen: Text = router.shown_url().cut('?').0

pub live is_on = hold.running_for(@screen)

// Call this as soon as a save has been answered, which is when its change is shown.
pub fn begin() { hold(@screen) }

pub fn check() {
  if @is_on {
    fail calls.invalid("That press wasn't saved, since the screen had only just changed.")
  }
}

action hold(path: Text) {
  restart if running for path

  await next_draw()
  await sleep(1s)
}
