import ./controls
import ./game
import ./panels/dashboard { Dashboard }
import ./scene/scene { Scene }

view Page() {
  <main class="game" on.keydown={controls.press_key(event)} on.keyup={controls.release_key(event)}>
    <Dashboard/>
    <div class="stage" class.alarmed={game.trip.temper.is_on_the_brink}><Scene/></div>
  </main>
}
