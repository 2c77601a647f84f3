// The dialog that each screen over the store is drawn in.
import widgets/dialog { AlertDialog }

// A browser closes a dialog for each repeat of a held Escape, and so would run through them all.
pub view Modal(on.close, children: view(), ...dialog) {
  <AlertDialog
    on.close={on.close()}
    on.keydown={if event.key == "Escape" and event.repeat { event.prevent_default() }}
    ...
  >
    children()
  </AlertDialog>
}
