// The dialog that each screen over the store is drawn in.
import widgets/dialog { AlertDialog, ConfirmDialog }

// A browser closes a dialog for each repeat of a held Escape, and presses a button for each of a
// held Enter, and so would run through them all.
fn ignore_repeats(event: KeyEvent) {
  if event.key is "Escape" | "Enter" and event.repeat { event.prevent_default() }
}

// Escape sends `on.close`. Enter goes to the `MainButton` among the children.
pub view Modal(on.close, children: view(), ...dialog) {
  <AlertDialog on.close={on.close()} on.keydown={ignore_repeats(event)} ...>children()</AlertDialog>
}

// This is where `dialog.confirm` asks its questions.
pub view Questions() {
  <div on.keydown={ignore_repeats(event)}><ConfirmDialog/></div>
}
