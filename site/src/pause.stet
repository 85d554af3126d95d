// A change moves the buttons, and nobody can tell whether the next press was meant for the one that
// it lands on. So a screen takes no Start, Put back or Finish for a second after one of its own.
import calls { CallError }
import router

// The floor is the same screen whatever its search and lane.
live screen: Text = router.shown_url().cut('?').0

pub live is_on = hold.running_for(@screen)

// Makes a save, and pauses as that ends, which is when its change is shown. One whose fate isn't
// known may be shown too.
pub fn after<T>(save: fn() -> T fails CallError) -> T {
  saved = await save() catch error {
    if error.kind is :uncertain { begin() }
    fail error
  }

  begin()
  saved
}

// For a save that takes a `form`, which a closure can't.
pub fn begin() { hold(@screen) }

pub fn check() {
  if @is_on {
    fail calls.invalid("That press wasn't saved, since the screen had only just changed.")
  }
}

action hold(path: Text) {
  restart if running for path

  await next_draw()
  await sleep(1s)
}
