import ./controls
import ./scene/scene { Scene }

view Page() {
  <main class="game" on.keydown={controls.press_key(event)} on.keyup={controls.release_key(event)}>
    <div class="stage"><Scene/></div>
  </main>
}
