// The screen of a paused trip.
import ../controls
import ../game
import ./controls_help { ControlsHelp }
import ./main_button { MainButton }
import ./modal { Modal }

pub view Pause() {
  <Modal
    class="poster"
    aria-label="Paused"
    on.close={game.resume()}
    on.keydown={if controls.is_pause_key(event) { game.resume() }}
  >
    <h2>"Deep breaths"</h2>
    <ControlsHelp/>
    <div class="choices">
      <MainButton autofocus on.press={game.resume()}>"Keep shopping"</MainButton>
      <button on.click={game.new_trip()}>"Abandon the cart"</button>
    </div>
  </Modal>
}
