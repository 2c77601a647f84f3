// How to steer, as the welcome and pause screens both tell it. The style sheet shows the keys or
// the words for fingers, whichever suit the device.

pub view ControlsHelp() {
  <p class="keys">
    <span><b>"Slide"</b><kbd>"←"</kbd><kbd>"↑"</kbd><kbd>"↓"</kbd><kbd>"→"</kbd></span>
    <span><b>"Spin"</b><kbd>"Q"</kbd><kbd>"E"</kbd></span>
    <span><b>"Pause"</b><kbd>"P"</kbd></span>
    <small>"W A S D or dragging the mouse slides too, and J and L spin."</small>
  </p>
  <p class="keys touch-help">"Drag anywhere to slide. Hold a yellow button to spin."</p>
}
