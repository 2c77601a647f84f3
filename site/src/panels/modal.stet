// The dialog that each screen over the store is drawn in.
import page
import widgets/dialog { AlertDialog, ConfirmDialog }
import ../controls { is_browser_shortcut }

// A browser closes a dialog for each repeat of a held Escape, and presses a button for each of a
// held Enter, and so would run through them all.
fn ignore_repeats(event: KeyEvent) {
  if event.key is "Escape" | "Enter" and event.repeat { event.prevent_default() }
}

// on.enter hears Enter while no button has the focus, and should do what the main button does.
pub view Modal(on.close, on.enter, children: view(), ...dialog) {
  fn press_key(event: KeyEvent) {
    ignore_repeats(event)
    if event.key != "Enter" or event.repeat or is_browser_shortcut(event) { return }
    if page.exists("button:focus") { return }

    // Otherwise this same Enter would press the button that gets the focus next.
    event.prevent_default()
    on.enter()
  }

  <AlertDialog on.close={on.close()} on.keydown={press_key(event)} ...>children()</AlertDialog>
}

// This is where `dialog.confirm` asks its questions.
pub view Questions() {
  <div on.keydown={ignore_repeats(event)}><ConfirmDialog/></div>
}
