// The end of a trip: the verdict, the stars and the receipt.
import icons { Icon }
import ../game { Next }
import ../outing
import ../rules/receipt { ring_up }
import ../rules/stars { Star, stars_for }
import ../scene/goods_art { ItemIcon }
import ./face { Face }
import ./main_button { MainButton }
import ./modal { Modal }
import ./printout { Printout }

table verdict(stars: Int) -> Str {
  0     => "Meltdown!"
  1..=2 => "You got out alive"
  3     => "A decent outing"
  4     => "Smooth operator"
  else  => "He never knew"
}

table words_for(next: Next) -> Str {
  :same_list => "Same list again"
  :next_day  => "Next day"
  :statement => "See the statement"
}

pub view Ending() {
  live earned = stars_for(outing.trip)

  <Modal class="ending" aria-label="The end of the trip" on.close={game.new_trip()}>
    <div class="poster" tabindex="-1" autofocus>
      <Face expression={outing.face} fuss={outing.fuss}/>
      <h2>{verdict(@earned.size)}</h2>
      // A phone has no room for the receipt beside this, and it can be longer than the screen.
      <p class="total">"Total ${ring_up(outing.trip.basket, outing.prices).total}"</p>
      match game.save_news {
        :nothing => {}
        :new_best => <p class="new-best">"Your best yet in this mood!"</p>
        :not_counted => {
          <p role="alert">"Your week has moved on in another tab, so this trip doesn't count."</p>
        }
      }
      if not outing.trip.has_paid {
        <p>"You pay for what you have, and flee. Only a finished trip earns stars."</p>
      }
      <ul class="stars">
        for star in Star.all {
          <li class.earned={@earned.has(star)}>
            <Icon name={icons.star}/>
            if not @earned.has(star) { <span class="sr-only">"Missed: "</span> }
            {star.label}
          </li>
        }
      </ul>
      <div class="haul">
        for i, item in outing.trip.basket key i {
          <span class.smuggled={item is :treat(_)}><ItemIcon item={item}/></span>
        }
      </div>
      <div class="choices">
        <MainButton on.press={game.go_to_next()}>{words_for(game.next)}</MainButton>
        <button on.click={game.new_trip()}>"New trip"</button>
      </div>
    </div>
    <Printout trip={outing.trip} prices={outing.prices}/>
  </Modal>
}
