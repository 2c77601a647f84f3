// A button for a player whose other thumb is busy. A browser sends no click for a tap while another
// finger is down, so this listens for the finger itself.
import browser

pub view TapButton(on.press, children: view(), ...button) {
  fn hear_taps(element: HTMLElement) {
    element.on_touchend(lift => {
      if not lift.changed_touches.any(finger => is_over(finger, element)) { return }

      // Otherwise a lone finger would click too, on this button or on the screen that it opens.
      lift.prevent_default()
      on.press()
    })
  }

  <button class="tap-button" on.mount={hear_taps(element)} on.click={on.press()} ...>
    children()
  </button>
}

fn is_over(finger: Touch, element: HTMLElement) -> Bool {
  box = element.get_bounding_client_rect()
  box.left <= finger.client_x <= box.right and box.top <= finger.client_y <= box.bottom
}
