// The toddler's face, as the parent sees it.
import ../rules/expression { Expression }

// He turns redder as `fuss` goes from 0 to 100.
pub view Face(expression: Expression, fuss: Int) {
  <svg
    class="face inked"
    class.screaming={expression == :screaming}
    viewBox="-50 -52 100 100"
    aria-hidden="true"
  >
    <g fill="hsl({28 - fuss * fuss / 450} 100% {83 - fuss * fuss / 900}%)">
      <circle cx="-39" cy="7" r="8"/>
      <circle cx="39" cy="7" r="8"/>
      <ellipse cy="4" rx="39" ry="38"/>
    </g>
    <path
      fill="#b5622d"
      d="M-37-8Q-34-35-4-36Q-8-46 6-48Q0-42 6-36Q34-34 37-8Q26-13 20-23Q2-12-20-22Q-26-12-37-8Z"
    />
    <path stroke="#ff7d8a" stroke-opacity="0.5" stroke-width="13" d="M-25 16h0M25 16h0"/>
    <Eyes expression={expression}/>
    <Mouth expression={expression}/>
  </svg>
}

view Eyes(expression: Expression) {
  match expression {
    :content => <path stroke-width="8" d="M-15 2h0M15 2h0"/>
    :curious => <WideEyes glance={0}/>
    :wanting(_) | :let_down(_) | :whining => {
      <WideEyes glance={0}/>
      <path d="M-25-8L-9-14M25-8L9-14"/>
    }
    :innocent => <WideEyes glance={4}/>
    :delighted(_) => <path fill="none" d="M-22 4Q-15-7-8 4M22 4Q15-7 8 4"/>
    :dizzy => <path d="M-20-4l10 10m0-10l-10 10M10-4l10 10m0-10l-10 10"/>
    :screaming => {
      <path fill="none" stroke="#5cc3f5" stroke-width="6" d="M-23 2Q-33 10-31 26M23 2Q33 10 31 26"/>
      <path fill="none" d="M-23-9L-10-3L-23 1M23-9L10-3L23 1"/>
    }
  }
}

view WideEyes(glance: Int) {
  for x in [-15, 15] {
    <circle fill="#fff" cx={x} cy="2" r="9"/>
    <path stroke-width="9" d="M{x + glance} {2 - glance / 2}h0"/>
  }
}

view Mouth(expression: Expression) {
  match expression {
    :content => <path fill="none" d="M-9 20Q0 28 9 20"/>
    :curious => <ellipse fill="#8f2440" cy="25" rx="5" ry="6"/>
    :wanting(_) => <path fill="#8f2440" d="M-12 31Q-11 17 0 17T12 31Q0 27-12 31Z"/>
    :let_down(_) | :whining | :dizzy => <path fill="none" d="M-13 27q4-7 9-3t8 0t9 3"/>
    :innocent => <circle fill="#8f2440" cx="-7" cy="24" r="3"/>
    :delighted(_) => <path fill="#8f2440" d="M-14 16H14Q12 33 0 33T-14 16Z"/>
    :screaming => {
      <path fill="#8f2440" d="M-18 32Q-22 6 0 6T18 32Q0 39-18 32Z"/>
      <path fill="#ff8fa0" d="M-10 34Q0 20 10 34Q0 37-10 34Z"/>
    }
  }
}
