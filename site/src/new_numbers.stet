// The message that tells someone the numbers of the batches that they've just made.
import widgets/toasts

// Only a toast with a button can be taken away, by stopping its caller, so this one has a button.
// style.css hides that, and keeps the message clear of dialogs.
pub action announce(message: Text) {
  restart if running

  _ = await toasts.show_with_button(message, "OK", kind: :success, duration: 0s)
}
