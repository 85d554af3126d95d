// A change moves the buttons, and nobody can tell whether the next press was meant for the one that
// it lands on. So a screen takes no Start, Put back or Finish for a second after one of its own.
import calls { CallError }
import router

// The floor is the same screen whatever its search and lane.
live screen: Text = router.shown_url().cut('?').0

live is_on = hold.running_for(@screen)

// A button that saves nothing during a pause, and otherwise saves and begins one.
pub view Button(children: view(), on.save, ...button) {
  // Stet would drop the quickest second press without a word, so during a pause it's let through to
  // be refused. This is set as a pointer goes down, so that a pause doesn't redraw every button.
  var went_down_in_pause = false

  fn press() {
    if @is_on {
      fail calls.invalid("That press wasn't saved, since the screen had only just changed.")
    }

    await after(() => await on.save())
  }

  <button
    data-allow-double-press={if @went_down_in_pause { "" }}
    on.pointerdown={@went_down_in_pause = @is_on}
    on.click={await press()}
    ...
  >
    children()
  </button>
}

// Makes a save, and pauses as that ends, which is when its change is shown. One whose fate isn't
// known may be shown too.
pub fn after<T>(save: fn() -> T fails CallError) -> T {
  saved = await save() catch error {
    if error.kind is :uncertain { begin() }
    fail error
  }

  begin()
  saved
}

// For a save that takes a `form`, which a closure can't.
pub fn begin() { hold(@screen) }

action hold(path: Text) {
  restart if running for path

  await next_draw()
  await sleep(1s)
}
