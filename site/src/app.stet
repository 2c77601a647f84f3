// A game about getting the shopping done with a toddler in the cart.
import ./controls
import ./game
import ./panels/accounts { Accounts }
import ./panels/dashboard { Dashboard }
import ./panels/ending { Ending }
import ./panels/modal { Questions }
import ./panels/pause { Pause }
import ./panels/welcome { Welcome }
import ./stage { Stage }

fn press_key(event: KeyEvent) {
  if game.phase != :shopping { return }
  if controls.is_pause_key(event) {
    // Otherwise this same Escape would close the dialog that it opens.
    event.prevent_default()
    game.pause()
  } else {
    controls.press_key(event)
  }
}

view Page() {
  <main class="game light" on.keydown={press_key(event)} on.keyup={controls.release_key(event)}>
    <Dashboard/>
    <Stage/>
    match game.phase {
      :welcome => <Welcome/>
      :shopping | :leaving => {}
      :paused => <Pause/>
      :finished => <Ending/>
      :statement(statement) => <Accounts statement={statement}/>
    }
    <Questions/>
  </main>
}
