// The paper receipt.
import ../rules/goods { Prices, Usd }
import ../rules/receipt { Line, ring_up, tax_percent }
import ../rules/temper { Cause, Outburst }
import ../rules/ticks { clock }
import ../rules/trip { Trip }

pub view Printout(trip: Trip, prices: Prices) {
  receipt = ring_up(trip.basket, prices)

  <article class="receipt" aria-label="Receipt" tabindex="0">
    <header><strong>"Grin & Bear It"</strong>"Family grocers"</header>
    <Part title="Purchases" is_empty={receipt.purchases.is_empty()}>
      <Lines lines={receipt.purchases}/>
    </Part>
    <Part title="Secretly grabbed" is_empty={receipt.grabbed.is_empty()}>
      <Lines lines={receipt.grabbed}/>
    </Part>
    <ul class="sums" aria-label="Sums">
      <Amount label="Subtotal" amount={receipt.subtotal}/>
      <Amount label="Treat tax {tax_percent}%" amount={receipt.tax}/>
      <Amount label="Total" amount={receipt.total}/>
    </ul>
    if receipt.saving() > 0.00 { <p class="saving">"You saved ${receipt.saving()}"</p> }
    <Part title="Near tantrums" is_empty={trip.temper.near_tantrums.is_empty()}>
      for i, outburst in trip.temper.near_tantrums key i { <Incident outburst={outburst}/> }
    </Part>
    if trip.temper.meltdown is some(outburst) {
      <Part title="Meltdown" is_empty={false}><Incident outburst={outburst}/></Part>
    }
    <ul aria-label="Driving">
      <Row label="Time in store" figure={clock(trip.ticks)}/>
      <Row label="Pirouettes" figure="{trip.pirouettes}"/>
      <Row label="Crashes" figure="{trip.crashes}"/>
    </ul>
    <footer>
      if trip.has_paid { "Thank you. Come again!" } else { "Have you tried our delivery?" }
    </footer>
  </article>
}

view Part(title: Str, is_empty: Bool, children: view()) {
  <section>
    <h3>{title}</h3>
    <ul aria-label={title}>
      if is_empty { <li>"None"</li> } else { children() }
    </ul>
  </section>
}

view Lines(lines: [Line]) {
  for i, line in lines key i { <Amount label={line.item.label()} amount={line.price}/> }
}

view Amount(label: Str, amount: Usd) { <Row label={label} figure="${amount}"/> }

view Incident(outburst: Outburst) {
  <Row label={reason(outburst.cause)} figure={clock(outburst.tick)}/>
}

view Row(label: Str, figure: Str) { <li><span>"{label} "</span><span>{figure}</span></li> }

fn reason(cause: Cause) -> Text {
  match cause {
    :treat(treat) => "{treat.label} denied"
    :gone(treat) => "{treat.label} was gone"
    :crash => "Your driving"
    :dizziness => "One spin too many"
    :boredom => "Sheer boredom"
  }
}
