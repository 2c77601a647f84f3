# Past the Candy Aisle

This is a game in a web page, about getting the shopping done with a toddler in the cart. You have
nine things to buy, and he sits facing backward. All four wheels swivel, so you can slide sideways
down an aisle while you keep him turned away from everything that he'd scream for. A trip takes
about a minute. You can play just one, or a whole week in which the treats move and he remembers
where they were.

The game is written in Stet, a language whose compiler can prove rules, and it's drawn in HTML and
SVG. Stet's pages are experimental, and this one has been tried only in Chromium.

## Play a first trip

Run this in the project's folder, and open the address that it prints, which is
http://127.0.0.1:8080.

```sh
stet run --watch
```

1. Leave his mood at "Just napped", and press "Start shopping".
2. Slide the cart into a green circle, and stop spinning there until the grocery is picked.
3. Watch the yellow beam, which is what he sees. If a ring starts to fill round a treat, spin him
   away before he craves it.
4. When you have all nine things, wait at the checkout in the bottom right corner. You get a receipt,
   and up to five stars.

| | Keyboard | Touch |
|-|-|-|
| Slide | Arrow keys or W A S D, or drag the mouse | Drag anywhere in the store |
| Spin | Q and E, or J and L | Hold a yellow button |
| Pause | P or Escape | The pause button |

Whatever he grabs is on the receipt too. You can ask the till yourself what milk and a smuggled
balloon come to, at the usual prices and in the sale:

```console
$ stet eval site/src/rules/receipt.stet 'ring_up([:grocery(:milk), :treat(:balloon)], each(Prices.all)).total'
ring_up([:grocery(:milk), :treat(:balloon)], each(Prices.all)).total
    usual => 8.98
    sale => 6.82
```

## What's proved, and what's only tested

The game's three promises are proved, for every way of driving:

- He craves only what he has seen, and shelves block his view.
- He always reaches for the strongest craving that he remembers within arm's length.
- The receipt matches the cart item for item, and adds up to the cent.

So are the sale's prices and the sums on the week's statement. The proofs cover the rules, and not
the page that uses them, so the cart's motion, the controls, the drawing and the saving are only
tested. [How each rule is checked](#how-each-rule-is-checked) says just where each proof ends.

```sh
stet prove           # proves the claims, in about a minute
stet test --scripts  # runs the tests and test/larger_text.sh, in several minutes
```

## The rules

The game moves in ticks, at 60 a second, and the store is 1,600 units wide.

### The shopping

- The list has nine groceries. It changes from trip to trip, but the birthday candles are always on
  it, halfway down the candy aisle.
- You pick a grocery by waiting in its circle without spinning. With all nine, you pay in the same
  way at the checkout.
- On the wet floor, below the candy aisle, the wheels have a fifth of their grip, so the cart is
  slow to speed up, stop or turn.
- Each hard contact is a crash, so a nose-then-tail bump is two.
- The receipt lists the purchases, what he grabbed and his near tantrums. Treats are taxed at 8%, to
  the nearest cent, and groceries aren't taxed.
- Only a trip that's paid for earns stars, and it always earns one. There's another each for having
  no near tantrums, nothing grabbed, a time under a minute and no cravings.
- The browser keeps your best single trip in each of his three moods. That's the one with the most
  stars, and then the least time.

### What he sees and wants

- He faces backward, and sees whatever is within 340 units and 45 degrees of his gaze. Shelves block
  his view, but he sees over the fruit stands, the flowers, the exhibits and the till, and round his
  parent.
- A treat's ring shows his interest, and he craves the treat once he has looked for 0.7 seconds.
  Glimpses add up, since his interest fades six times more slowly than it builds.
- He remembers a craving where he last saw it. Its nearness, his arm and the dotted line all go by
  that place.
- He reaches for the strongest craving within 78 units, even through a shelf's corner. Of two that
  are equally strong, he takes the first in the catalog, which is in site/src/rules/goods.stet.
- After 0.6 seconds of reaching for one treat without a break, he grabs it and goes suspiciously
  quiet. You pay for it, and he doesn't want it again.
- The lobster tank, the rotisserie and the pinwheel each calm him for five seconds in all. While he
  watches one, he sees no treats, though he still reaches for any that he remembers.

### His fuss

- A craving raises his fuss quickly while he sees it, slowly while it's near, and a little from
  anywhere. Crashes, more than two pirouettes in a row and plain boredom raise it too.
- At 70% he has a near tantrum. Another counts only after his fuss has dropped below 50%.
- At 100% he melts down, and you pay for what you have. A meltdown on the last tick of paying still
  leaves the trip unfinished.
- A near tantrum or a meltdown is blamed on that tick's worst trouble, or else on "Sheer boredom".

### A week

- "Shop a week" is five trips, each with its own list. He's "Just napped" on Monday and Tuesday,
  "Before lunch" on Wednesday and Thursday, and "Skipped his nap" on Friday.
- Nothing runs on any day until you steer, and a meltdown ends only that day.
- Monday's treats stand where a single trip has them. Each night eight to ten move to spots that
  were empty, though never to the three Monday spots that crowd a sign. The candy aisle always holds
  at least four.
- He wakes with yesterday's two strongest cravings, with ties going by the catalog. They have a new
  craving's strength, and cost that day's "never craved" star. Everything else starts afresh.
- If a treat has left the place that he remembers, a ghost stands there. Staring at the ghost
  doesn't correct him, but one undistracted glimpse of the treat does. If that comes in mid-reach,
  his stretch carries on so long as the new place is within reach too.
- If he reaches for a ghost for 0.6 seconds, he comes up empty and says so. That ends the craving,
  and upsets him as much as a crash. A fresh 0.7 seconds of looking brings it back.
- Grabbed treats and their tax come out of $10.00 of treat money, which can go below zero.
- On Thursday and Friday every treat is 40% off, to the nearest cent, even if he melts down. The
  dashboard says so, and the tax and the treat money go by the sale prices. If he grabbed anything,
  the receipt says what you saved, before tax.
- After Friday's receipt, a statement lists the five days, their sums and what's left. A week's time
  is the sum of the whole seconds on its receipts, so the statement adds up as printed.
- The best week has the most stars, and then the least time as it's shown, of those with five paid
  trips and no overspending. A week's days set no single-trip records.

### Pausing and saving

- Leaving the tab or the window pauses the trip. A reload abandons it, as "Abandon the cart" does,
  and a week's day can then be played again.
- A day is saved as it ends, with the prices on its receipt. So in a week that was saved before the
  game had a sale, only the days that are left have it.
- If two tabs play the same day, the first to end it counts, and the other says that it didn't.
- A week is unfinished until its statement has been shown, and you're asked before an unfinished
  week is replaced. "Continue" starts its next day, or shows the statement.
- Saves are checked for damage as they're read. The week, the best week and the single-trip records
  are saved apart, so damage to one doesn't cost the others. If any of the three single-trip records
  is damaged, they're all ignored.

### Keys and fingers

- The steering keys go by their place on the keyboard, whatever their letters.
- Escape closes whichever dialog is open. Enter presses the button that has the focus, or else the
  dialog's main one. Each acts once for each press, however long it's held.
- Enter does nothing in the statement's first second, even on "Done", since a closed statement is
  gone for good. A click, Space and Escape don't wait.
- Pause and Mute take a tap whatever other fingers are down. It counts as the finger lifts, unless
  it has slid off the button. A dialog's buttons need a lone finger.

### The screen

- A small screen has a map, which never covers the store and never moves. It's beside the list on an
  upright screen, and in a strip to the right of the store on a sideways one.
- His cravings are pictured strongest first, as many as fit and at least two, and any others are
  counted, as in "+3". In a short row, "Wants" gives way to them. A screen reader gets every name.
- With a larger default text size, from 16 to 24, the meter's and the cravings' words grow as far as
  the screen has room. Pause and Mute stop at 44 pixels, and nothing else on the dashboard grows.
- The receipt's total is repeated under the verdict, since a receipt can be longer than a phone.

## Known limits

- A spin that's reversed just at a crash can count as a pirouette.
- On a short screen, the welcome opens past its title, or with "Continue" out of view.
- A short laptop window can cut off the back wall and have no map.
- On a small phone, a treat at the far end of his sight can be off the screen.
- A damaged save is dropped with no message, and a week that's erased in mid-day is blamed on
  "another tab".
- On a phone, "Done" appears partly where "See the statement" was.

## How each rule is checked

Every proof has the same four limits. It's only tested that the page hands the rules the right cart,
day, prices and mood, and that it draws and saves their answers. Where he sits and which way he looks
come from the cart's motion, which is only tested. A saved week or record that's well formed is
believed, even if it was edited by hand. And a proof says nothing if the game stops on an error,
which it isn't proved never to do.

### Seeing and craving

These things are proved:

- He can see a thing just when it's within his range and angle, and the line to it touches no shelf.
  Every fixture counts as a shelf, apart from those that the rules say he sees over.
- During a trip, a craving starts or grows only on a tick when he can see the treat. Unless he's
  distracted, every such tick builds his interest, which becomes a craving just when it's full.
- No treat is craved or gets into the cart without 0.7 seconds of seeing in all, that day or earlier
  in the week. Only a grab or coming up empty ends a craving during a trip.
- He remembers a craving just where he last saw it while undistracted.
- He goes to bed with two of his cravings, or all if fewer, and leaves out none that's stronger. He
  wakes with just those, at the places that he remembered, and with none on Monday. His other rings,
  his fuss and the distractions start afresh, and the cart starts empty.
- He's distracted just when he can see a distraction that has some of its five seconds left. Only
  watching uses them up, and nothing gives them back.

It's only tested that he faces backward, that every treat stands where he can see and grab it, and
that the shelves, the beam, the rings and the ghosts on the screen match the rules. So are a new
craving's strength, how fast a craving grows and fades, and ties at bedtime.

### Reaching

These things are proved:

- If he remembers any craving within arm's length, he reaches for one of those, and none of them is
  stronger. He does so on every tick of a trip, even while he's distracted or spinning.
- His hand closes just when he has reached for that same one for 0.6 seconds without a break. The
  treat goes into the cart just if it's where he remembers it, and so really within reach. Otherwise
  his interest in it starts from nothing.

It's only tested which of two equal cravings he takes, that he pines by the place that he remembers
and his arm is drawn toward it, and how much coming up empty upsets him.

### The receipt and the sale

These things are proved, at the usual prices and in the sale:

- Each item is on the receipt as often as it's in the cart, with groceries as purchases and treats
  as grabbed. The lines add up to the subtotal, the tax is 8% of the treats to the nearest cent, and
  the total is the subtotal plus the tax.
- Nothing leaves the cart or is in it twice. Its groceries are all from the list, which doesn't
  change during a trip, and each is picked only within its circle.
- Paying happens only at the checkout, with nothing missing, and the cart doesn't change after that
  or a meltdown.
- Of the five days, just Thursday and Friday have sale prices. A sale price is 60% of a treat's usual
  one to the nearest cent, so nothing is dearer or free. Groceries keep their usual prices.
- The saving is the cart at its usual prices, less the subtotal. There's one just when he grabbed
  something in the sale.

The prices themselves are only tested, as are the list's nine things, that waiting does pick or pay,
and how long that takes. It's only tested that a single trip has no sale, that the sale changes
nothing but money, and that weeks from before the sale still play. The printing is only tested too,
by reading back every row for generated carts, for one of everything in the store, and for a near
tantrum of each kind.

### The week

These things are proved:

- A trip is added to an unfinished week just if the trip is over and the week still matches the
  page's copy from that morning. It's kept with its cart, its weekday's prices, its stars and its
  time, and no earlier day changes.
- The statement has one row for each day, with the total and the treats with tax of that cart's
  receipt, at the prices that were kept. Each column adds up, and what's left is $10.00 less the
  treats.
- The best week is replaced just by one with five paid trips and no overspending that has more
  stars, or as many in less time.
- In a night's moves, a treat stays put, or goes to one of the treats' spots that was empty.

It's only tested that a day counts just once after a reload or beside a second tab, and that the
dashboard and the statement print the right money. One test plays a whole week with reloads, and
compares the statement with its five receipts.

Each day's mood and list are only tested. So is the rest of the night: that each store follows from
the day before's, that at least eight treats move, never two to one spot, and that the candy aisle
keeps four. Every spot is tested for being out of view at the door, and clear of the signs and the
goods.

### His fuss, the stars and the records

These things are proved:

- On each tick of a trip, he melts down just at 100% fuss, and can't be at 70% without a near tantrum
  on record. None is ever struck off.
- The rule that updates his fuss notes one near tantrum when that reaches 70%, and no more until it
  has been below 50%. If it's told that he's distracted and nothing is upsetting him, his boredom
  eases and his fuss doesn't rise.
- A trip earns stars just when it's paid for. Each mood has its own record, which is replaced just by
  more stars, or as many in less time.

It's only tested that a trip tells that rule when he's distracted and what's upsetting him, and so
that a distraction calms him in play. How much each upset adds, which one is blamed, which stars are
earned and which mood a trip counts toward are only tested too.

### The page

The cart's motion, the clock, his face, the controls and the layout are only tested. An autopilot
finishes generated lists in every mood, and generated days with any two waking cravings. A random
driver plays trips to their end, and page tests play whole trips by the keys.

The view, the map and the dashboard are measured on 18 sizes of touch screen or more. The dashboard
is also measured with up to fourteen cravings, and with two at default text sizes of 16, 20 and 24.
The list's "That's everything" notice is measured in three windows. Phones and fingers are only
emulated. Tests check each sound's tones and when it's due, but nobody has listened to them.

## Finding your way round the code

| In site/ | What's there |
|-|-|
| src/rules/ | The rules and their claims, which know nothing of the page |
| src/game.stet | Which screen is showing, and what leads to the next |
| src/outing.stet | The trip that's being played |
| src/frames.stet | The loop that turns frames into ticks |
| src/saves.stet | The saved records and weeks |
| src/panels/, src/scene/ | The dashboard and the dialogs, and the drawing of the store |
| styles/layout.css | Which screens get which layout, and why |

Each .tests file has one subject. The page's tests play with the helpers in src/player.tests, and
measure with those in src/measure.tests. A test that measures, touches or makes a sound runs in
Chromium, which is much slower than Stet's simulated browser.

The page uses the starter's look, its icons, widgets/dialog, and extra/data_table for the week's
statement. It does without these of Stet's parts:

- The receipt doesn't use extra/data_table, since it's a strip of till paper with no headers, sorting
  or search.
- Steering needs keys that are held, and widgets/shortcuts runs a command on a press.
- News comes in a speech bubble, and not by widgets/toasts, since the player's eyes are on the cart.
- The view follows the cart and a drag steers, so there's no panning for extra/zoomable to do.
