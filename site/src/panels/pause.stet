import ../controls
import ../game
import ./modal { Modal }
import ./welcome { ControlsHelp }

pub view Pause() {
  <Modal
    class="poster"
    aria-label="Paused"
    on.close={game.resume()}
    on.enter={game.resume()}
    on.keydown={if controls.is_pause_key(event) { game.resume() }}
  >
    <h2>"Deep breaths"</h2>
    <ControlsHelp/>
    <div class="choices">
      <button class="primary" autofocus on.click={game.resume()}>"Keep shopping"</button>
      <button on.click={game.new_trip()}>"Abandon the cart"</button>
    </div>
  </Modal>
}
