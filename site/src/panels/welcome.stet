// The first screen, which explains the game.
import widgets/dialog
import ../game
import ../outing
import ../rules/expression { Expression }
import ../rules/temper { Mood }
import ../rules/ticks { clock }
import ../saves
import ../scene/displays { burst }
import ../scene/exhibits { Lobster }
import ../scene/family { FamilyArt }
import ../scene/goods_art { ItemArt }
import ./best_week_note { BestWeekNote }
import ./controls_help { ControlsHelp }
import ./face { Face }
import ./main_button { MainButton }
import ./modal { Modal }

pub view Welcome() {
  <Modal class="poster welcome" aria-label="Past the Candy Aisle" on.close={game.start()}>
    <div class="title">
      <Face expression={mood_face(outing.chosen_mood)} fuss={35 * Int(outing.chosen_mood)}/>
      <h1><small>"Past the "</small>"Candy Aisle"</h1>
    </div>
    <p class="pitch">
      "Nine things to buy. Four wheels that swivel. One toddler, facing backward."
    </p>
    <Lessons/>
    <ControlsHelp/>
    <div class="moods" role="group" aria-label="His mood">
      for mood in Mood.all {
        <button aria-pressed={mood == outing.chosen_mood} on.click={outing.choose_mood(mood)}>
          {mood.label}
          <Best mood={mood}/>
        </button>
      }
    </div>
    <div class="choices">
      <MainButton class="big" autofocus on.press={game.start()}>"Start shopping"</MainButton>
      <button class="big" on.click={ask_to_start_week()}>"Shop a week"</button>
    </div>
    <WeekNote/>
    <BestWeekNote/>
  </Modal>
}

action ask_to_start_week() {
  skip if running

  may_start = saves.unfinished_week is none
    or await dialog.confirm(
      "Replace your unfinished week?",
      detail: "Its days and its statement will be lost.",
      accept: "Start a new week",
      decline: "Keep it",
      is_destructive: true,
    )
  if may_start { game.start_week() }
}

view WeekNote() {
  if saves.unfinished_week is some(week) {
    <p class="week-note">
      if week.today() is some(day) {
        "It's {day.label} in your week."
      } else {
        "Your statement is ready."
      }
      <button on.click={game.continue_week()}>"Continue"</button>
    </p>
  } else {
    <p class="week-note">
      "In a week, the treats move each night, and he remembers where they were."
    </p>
  }
}

table mood_face(mood: Mood) -> Expression {
  :rested    => :content
  :hungry    => :curious
  :overtired => :whining
}

view Best(mood: Mood) {
  best = saves.records.best(mood) else return

  <small class="best">" {"★".repeat(best.stars)} {clock(best.ticks)}"</small>
}

view Lessons() {
  <ul class="lessons">
    <li>
      <svg viewBox="-75 -40 150 80" aria-hidden="true">
        <circle class="zone" r="38"/>
        <circle class="plate" r="24"/>
        <ItemArt item={:grocery(:milk)}/>
      </svg>
      <p>
        <b>"Get the groceries. "</b>"Hold steady in each green circle, then pay at the checkout."
      </p>
    </li>
    <li>
      <svg viewBox="-75 -40 150 80" aria-hidden="true">
        <path class="beam" fill="#ffe680" d="M-34 0L4-38H74V38H4Z"/>
        <g transform="translate(-34 0) scale(-0.85 0.85)"><FamilyArt/></g>
        <g class="treat" transform="translate(42 0) scale(0.85)">
          <polygon points={burst}/>
          <ItemArt item={:treat(:lollipop)}/>
        </g>
      </svg>
      <p>
        <b>"Turn him from treats. "</b>
        "A long look becomes a craving. Then he fusses, or grabs."
      </p>
    </li>
    <li>
      <svg class="inked" viewBox="-75 -40 150 80" aria-hidden="true">
        <rect x="-48" y="-31" width="96" height="62" rx="8" fill="#6fd3f2"/>
        <g transform="rotate(-12) scale(1.5)"><Lobster/></g>
      </svg>
      <p>
        <b>"Buy time. "</b>"Anything with a blue bar calms him. At 100% fuss, the trip is over."
      </p>
    </li>
  </ul>
}
