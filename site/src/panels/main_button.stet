// A dialog's main button. Enter presses it from anywhere in the dialog, short of another button.
import browser
import page

// For `enter_delay` after it appears, Enter presses nothing in its dialog. A click doesn't wait.
pub view MainButton(on.press, enter_delay: Duration = 0s, children: view(), ...button) {
  var is_too_soon = enter_delay > 0s

  task wait_out_delay {
    run while @is_too_soon

    await sleep(enter_delay)
    @is_too_soon = false
  }

  fn hear_enter(element: HTMLElement) {
    dialog = element.closest("dialog") else panic("a main button has to be in a dialog")
    dialog.on_keydown(key => {
      if key.key != "Enter" { return }
      if @is_too_soon { return key.prevent_default() }

      is_browser_shortcut = key.ctrl_key or key.meta_key or key.alt_key
      if key.repeat or is_browser_shortcut { return }

      // The browser itself presses a button that has the focus.
      if page.exists("button:focus") { return }

      // Otherwise this same Enter would press the button that gets the focus next.
      key.prevent_default()
      on.press()
    })
  }

  <button class="primary" on.mount={hear_enter(element)} on.click={on.press()} ...>
    children()
  </button>
}
