// The bar above the store: how he's doing, what he wants, and what's left to buy.
import icons { Icon }
import ../game
import ../outing
import ../rules/goods { sale_percent }
import ../rules/statement { balance }
import ../rules/ticks { clock }
import ../scene/goods_art { ItemIcon }
import ../scene/minimap { Minimap }
import ../sound
import ./face { Face }
import ./tap_button { TapButton }

pub view Dashboard() {
  <header class="dashboard">
    <div class="toddler">
      <Face expression={outing.face} fuss={outing.fuss}/>
      <FussMeter/>
      <Cravings/>
    </div>
    <ShoppingList/>
    <div class="corner">
      <span class="clock" role="timer">{clock(outing.trip.ticks)}</span>
      <TapButton
        class="icon"
        aria-label="Mute"
        aria-pressed={sound.is_muted}
        on.press={sound.toggle_muting()}
      >
        <Icon name={if sound.is_muted { icons.volume_x } else { icons.volume_2 }}/>
      </TapButton>
      <TapButton class="icon" aria-label="Pause" on.press={game.pause()}>
        <Icon name={icons.pause}/>
      </TapButton>
    </div>
    <Minimap/>
    if outing.today is some(today) {
      <p class="today">
        <b>{today.weekday.label}</b>
        <span>{today.weekday.mood.label}</span>
        if outing.prices == :sale { <span class="sale">"Treats {sale_percent}% off"</span> }
        <span class.overspent={outing.money_left < 0.00}>
          <span class="wide-only">"Treat money: "</span>
          <b class="money">{balance(outing.money_left)}</b>
        </span>
      </p>
    }
  </header>
}

view FussMeter() {
  <div class="fuss" role="meter" aria-label="Fuss" aria-valuenow={outing.fuss}>
    <div
      style.width="{outing.fuss}%"
      style.background-color="hsl({130 - outing.fuss * 13 / 10} 75% 38%)"
    ></div>
    <span>"Fuss {outing.fuss}%"</span>
  </div>
}

const fewest_pictures = 2

// There's a count for each place where the row could be cut short, and the style sheet shows the
// one that suits its width. A count is as wide as a picture, so it never stands for just one.
view Cravings() {
  live treats = outing.trip.toddler.cravings().map(it => it.treat)

  <div class="cravings" class.crowded={@treats.size > fewest_pictures} role="status">
    if @treats.is_empty() { "No cravings" } else { <span class="wants">"Wants"</span> }
    <div class="pictures">
      for i, treat in @treats key treat {
        rest = @treats.size - i
        if i >= fewest_pictures and rest > 1 {
          <span class="more" data-after={i} aria-hidden="true">"+{rest}"</span>
        }
        <span class="craving">
          <ItemIcon item={:treat(treat)}/><span class="sr-only">{treat.label}</span>
        </span>
      }
    </div>
  </div>
}

view ShoppingList() {
  <ul class="shopping-list" aria-label="Shopping list">
    for grocery in outing.trip.list {
      <li>
        <ItemIcon item={:grocery(grocery)}/>
        if outing.still_needed.has(grocery) {
          <span>{grocery.label}</span>
        } else {
          <del>{grocery.label}</del>
        }
      </li>
    }
    if outing.still_needed.is_empty() and not outing.trip.is_over() {
      <li class="all-done" role="alert"><span>"That's everything. To the checkout!"</span></li>
    }
  </ul>
}
