// A drawing of each thing on sale. They're about 32 units across, and centered on the origin.
import ../rules/goods { Grocery, Item, Treat }

// This is for use in HTML, and ItemArt is for use in an SVG.
pub view ItemIcon(item: Item) {
  <svg class="item-icon" viewBox="-19 -19 38 38" aria-hidden="true"><ItemArt item={item}/></svg>
}

pub view ItemArt(item: Item) {
  <g class="inked" data-item={item.label()}>
    match item {
      :grocery(grocery) => <GroceryArt grocery={grocery}/>
      :treat(treat) => <TreatArt treat={treat}/>
    }
  </g>
}

view GroceryArt(grocery: Grocery) {
  match grocery {
    :bananas => {
      <path fill="#f7c331" d="M9-12Q20 10-6 15L-8 11Q7 4 6-11Z"/>
      <path fill="#ffdf4f" d="M9-15Q12 10-15 6L-15 2Q3 1 5-15Z"/>
    }
    :apples => {
      <path fill="#e8433f" d="M0-7C14-15 19 4 7 14Q4 15 0 13Q-4 15-7 14C-19 4-14-15 0-7Z"/>
      <path fill="#62b84e" d="M0-8Q0-17 9-16Q8-9 0-8Z"/>
    }
    :broccoli => {
      <path fill="#b5dd7f" d="M-7 1L-4 15H4L7 1Z"/>
      <path fill="#3d9b4c" d="M-9 4A6 6 0 0 1-9-8A9 9 0 0 1 9-8A6 6 0 0 1 9 4Q4 6 0 2Q-4 6-9 4Z"/>
    }
    :carrots => {
      <path fill="#62b84e" d="M4-6L5-16L9-11L15-15L12-8L17-5L6-3Z"/>
      <path fill="#fb8b24" d="M-14 15Q-8-2-1-8Q8-9 9 1Q2 9-14 15ZM-5-2L-1 1M-1 7L-4 5"/>
    }
    :bread => {
      <path fill="#dd9f55" d="M-15 10Q-20-10 0-10Q20-10 15 10Z"/>
      <path d="M-6-5L-9 1M1-5L-2 1M8-5L5 1"/>
    }
    :cheese => {
      <path fill="#ffd04a" d="M-15-1L6-13Q14-9 15-1V12H-15ZH15"/>
      <circle fill="#e8a020" cx="-6" cy="5" r="2.5"/>
      <circle fill="#e8a020" cx="7" cy="6" r="3"/>
    }
    :fish => {
      <path fill="#7dbbe0" d="M-16 0Q-5-16 9-3L16-9V9L9 3Q-5 16-16 0ZM-5-5Q-2 0-5 5"/>
      <circle cx="-10" cy="-1" r="0.8"/>
    }
    :milk => {
      <path fill="#fff" d="M-9 15V-5L-5-12V-16H5V-12L9-5V15ZM-5-12H5"/>
      <path fill="#4f9de8" d="M-9-2H9V8H-9Z"/>
    }
    :eggs => {
      <path fill="#fff6e6" d="M-14 4C-15-16 0-16-1 4ZM1 4C0-16 15-16 14 4Z"/>
      <path fill="#b9a88f" d="M-16 2H16L12 12H3L0 8L-3 12H-12Z"/>
    }
    :coffee => {
      <path fill="#7b4a32" d="M-9-15H9V-10L12 15H-12L-9-10ZM-9-10H9"/>
      <path fill="#f0d3a4" d="M0-4C8-4 8 10 0 10C-8 10-8-4 0-4Q-2 3 0 3Q2 4 0 10"/>
    }
    :pasta => {
      <path fill="#f8d66d" d="M-13 2A13 13 0 0 1 13 2Z"/>
      <path fill="none" stroke="#c98f1e" d="M-8 1A8 8 0 0 1 8 1M-3 1A3 3 0 0 1 3 1"/>
      <path fill="#e8433f" d="M-7-10Q0-19 7-10Q4-6 0-8Q-4-6-7-10Z"/>
      <path fill="#3f7fd1" d="M-16 2H16Q15 12 6 15H-6Q-15 12-16 2Z"/>
    }
    :soup => {
      <path fill="#fff" d="M-11-11V12Q0 18 11 12V-11Z"/>
      <path fill="#d93b3b" d="M-11-11V1Q0 6 11 1V-11Z"/>
      <ellipse fill="#d5dbe0" cy="-11" rx="11" ry="4"/>
    }
    :candles => {
      <path fill="#6cc5f0" d="M-11-3H-4V15H-11ZM4-3H11V15H4ZM-11 8L-4 4M4 8L11 4"/>
      <path fill="#ffc233" d="M-7.5-17Q0-7-7.5-6Q-15-7-7.5-17ZM7.5-17Q15-7 7.5-6Q0-7 7.5-17Z"/>
    }
    :diapers => {
      <path fill="#fff" d="M-15-10H15V-1Q6 1 6 12H-6Q-6 1-15-1Z"/>
      <path fill="#7fd6c2" d="M-15-10H-6V-4H-15ZM15-10H6V-4H15Z"/>
    }
    :peas => {
      <path fill="#3d9b4c" d="M-16 11Q-14-13 16-11Q14 15-16 11Z"/>
      for i in -1..=1 { <circle fill="#b5e86b" cx={i * 7} cy={i * -4} r="4"/> }
    }
  }
}

view TreatArt(treat: Treat) {
  match treat {
    :balloon => {
      <path fill="none" d="M0 8Q-4 12 1 17"/>
      <path fill="#f5404f" d="M0 7C-18 0-10-17 0-17C10-17 18 0 0 7L3 10H-3Z"/>
      <path fill="none" stroke="#fff" d="M-6-7Q-6-11-2-12"/>
    }
    :cupcake => {
      <path fill="#6cc5f0" d="M-11 3L-8 15H8L11 3ZM-3 4V15M3 4V15"/>
      <path fill="#ff9cc8" d="M-12 4Q-17-3-9-5Q0-17 9-5Q17-3 12 4Z"/>
      <circle fill="#e8253f" cy="-12" r="3.5"/>
    }
    :donut => {
      <circle fill="#e3a860" r="15"/>
      <circle fill="#ff7ab6" stroke="none" r="11.5"/>
      <circle fill="#fff" r="4.5"/>
      <path stroke="#fff" d="M-8-4L-7-6M3-9L5-8M8 2V4M-4 8H-2"/>
    }
    :cereal => {
      <path fill="#8a5cf0" d="M-11-15H11V15H-11Z"/>
      <path fill="#ffdf4f" stroke="none" d="M0-9L2.5-3H9L4 1L6 8L0 4L-6 8L-4 1L-9-3H-2.5Z"/>
    }
    :cookie => {
      <path fill="#dfa564" d="M5-13A14 14 0 1 0 14-2Q5-3 5-13Z"/>
      <path stroke-width="4" d="M-5-6h0M-7 4h0M1 1h0M4 8h0"/>
    }
    :lollipop => {
      <path fill="#fff" d="M-2 4H2V17H-2Z"/>
      <circle fill="#ff4f9a" cy="-5" r="11.5"/>
      <path fill="none" stroke="#fff" d="M0-5A2 2 0 0 1 4-5A4 4 0 0 1-4-5A6 6 0 0 1 8-5"/>
    }
    :gummy_bear => {
      <path
        fill="#4fd165"
        d="M-7-10A3 3 0 1 1-3-13H3A3 3 0 1 1 7-10Q9-5 6-3C14-4 13 4 8 4V8C15 15 4 19 2 13H-2C-4 19-15 15-8 8V4C-13 4-14-4-6-3Q-9-5-7-10Z"
      />
      <path d="M-3-8h0M3-8h0M-1-5H1"/>
    }
    :chocolate => <g transform="rotate(20)">
      <path fill="#8a5234" d="M-8-15H8V2H-8ZM0-15V2M-8-8H8"/>
      <path fill="#e8433f" d="M-9 1L9-3V15H-9Z"/>
    </g>
    :toffee => <g transform="rotate(-25)">
      <path fill="#ffdf4f" d="M0 0L-16-8V8ZL16-8V8Z"/>
      <ellipse fill="#fb8b24" rx="9" ry="7.5"/>
    </g>
    :dinosaur => {
      <path
        fill="#39b98a"
        d="M1-15H15V-7H8V-3L12 0H8Q8 7 4 9V15H0V10H-3V15H-7V8Q-15 5-16-5Q-7 3 1-6Z"
      />
      <path d="M6-11.5h0"/>
    }
    :duck => {
      <path fill="#fb8b24" d="M10-9L17-6L10-3Z"/>
      <path fill="#ffdf4f" d="M-1-1A7.5 7.5 0 1 1 8-1C17 5 10 14-1 14Q-15 14-15-3Q-8 2-1-1Z"/>
      <path fill="none" d="M6-8h0M-7 5Q-2 11 3 5"/>
    }
    :ice_cream => {
      <path fill="#e3a860" d="M-8-1L0 17L8-1Z"/>
      <path fill="#8fe8cf" d="M-9-5C-11-20 11-20 9-5Q14 2 5 1Q0 4-5 1Q-14 2-9-5Z"/>
    }
    :soda => {
      <path fill="#fb8b24" d="M-3-16H3V-11Q8-7 8-2V15H-8V-2Q-8-7-3-11Z"/>
      <path fill="#fff" d="M-8 0H8V8H-8ZM-4-17H4V-13H-4Z"/>
    }
    :gumballs => {
      <path fill="#e8433f" d="M-7 4L-10 16H10L7 4Z"/>
      <circle fill="#e6f7ff" cy="-5" r="11.5"/>
      <path stroke="#ff4f9a" stroke-width="6" d="M-5-2h0M3-10h0"/>
      <path stroke="#3fa9f5" stroke-width="6" d="M1 1h0M-4-9h0"/>
      <path stroke="#ffc233" stroke-width="6" d="M6-4h0"/>
    }
  }
}
