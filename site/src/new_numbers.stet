// The message that tells someone the numbers of the batches that they've just made.
import widgets/toasts

// Each message takes the place of the last. Only a toast with a button can be taken away, by
// stopping its caller, so this one has a blank button. new_numbers.css knows the toast by that.
pub action announce(message: Text) {
  restart if running

  _ = await toasts.show_with_button(message, "", kind: :success, duration: 0s)
}

// The <main> of a screen, whose end can be scrolled clear of the message.
pub view Main(children: view(), ...main) {
  <main class.has-message={announce.running} ...>children()</main>
}
