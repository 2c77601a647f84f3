// The distractions, each with a bar for how much longer it can hold him.
import ../rules/floor_plan { Distraction }
import ../rules/toddler { ticks_of_novelty }

pub view Exhibit(distraction: Distraction, novelty: Int, seconds: F64) {
  <g
    class="exhibit"
    class.stale={novelty == 0}
    data-name={distraction.name}
    transform="translate({distraction.at.x} {distraction.at.y})"
  >
    <ExhibitArt distraction={distraction} seconds={seconds}/>
    if novelty > 0 {
      <rect class="inked" x="-33" y="28" width="66" height="12" rx="6" fill="#fff"/>
      <rect
        class="novelty"
        x="-30"
        y="31"
        width={(60 * novelty).ceil_div(ticks_of_novelty)}
        height="6"
        rx="3"
      />
    }
  </g>
}

pub view ExhibitArt(distraction: Distraction, seconds: F64) {
  <g class="inked">
    match distraction {
      :lobsters => <LobsterTank seconds={seconds}/>
      :chickens => <Rotisserie seconds={seconds}/>
      :pinwheel => <Pinwheel seconds={seconds}/>
    }
  </g>
}

view LobsterTank(seconds: F64) {
  <rect x="-56" y="-23" width="112" height="45" rx="5" fill="#6fd3f2"/>
  <g transform="translate({-26.0 + 5.0 * seconds.sin()} -3) rotate({12.0 * (seconds * 1.7).sin()})">
    <Lobster/>
  </g>
  <g transform="translate({27.0 + 4.0 * seconds.cos()} 2) rotate({180.0 + 14.0 * (seconds * 1.3).cos()})">
    <Lobster/>
  </g>
}

pub view Lobster() {
  <g fill="#f0553c" stroke-width="1.5">
    <path fill="none" d="M2-3L9-9M2 3L9 9M-2-9V9M-6-8V8"/>
    <path d="M-13 0L-21-6V6Z"/>
    <path d="M-15 0Q-12-5-1-5T11 0Q10 5-1 5T-15 0ZM-8-4V4M-3-5V5"/>
    <path d="M7-10Q13-18 21-12L14-10L20-6Q12-3 7-10ZM7 10Q13 18 21 12L14 10L20 6Q12 3 7 10Z"/>
  </g>
}

view Rotisserie(seconds: F64) {
  <rect x="-44" y="-17" width="88" height="33" rx="4" fill="#ffcf8a"/>
  <path d="M-44 0H44"/>
  for i in -1..=1 {
    legs = 6.0 * (seconds * 3.0 + F64(i)).sin()
    <g transform="translate({i * 28 - 2} 0)">
      <ellipse rx="11" ry="9" fill="#c9772e"/>
      <path fill="#e39a4c" d="M-1 {legs}q4-6 10-1h5v2h-5q-6 5-10-1Z"/>
    </g>
  }
}

view Pinwheel(seconds: F64) {
  <circle r="29" fill="#d5f3fc"/>
  for i in 0..4 {
    <path
      fill="hsl({i * 95 + 5} 85% 62%)"
      d="M0 0V-25Q20-14 0 0Z"
      transform="rotate({seconds * 200.0 + F64(i * 90)})"
    />
  }
  <circle r="3" fill="#fff"/>
}
