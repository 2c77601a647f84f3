# Past the Candy Aisle

A game in a web page. Drift a shopping cart round a supermarket, fetch nine things and pay, while
keeping the toddler in the seat facing away from everything that he'd scream for. Play a single trip,
or a whole week in which the treats move and he remembers them.

It's written in Stet, and drawn in HTML and SVG. Stet's pages are experimental, and this one has
been tried only in Chromium.

    stet run --watch    # serves the page, and prints its address
    stet test           # runs the tests
    stet prove          # proves the claims
    test/larger_text.sh # runs the dashboard's tests with larger text, as `stet test --scripts` does

## How to play

| | Keyboard | Touch |
|-|-|-|
| Slide | Arrow keys or W A S D, or drag the mouse | Drag anywhere in the store |
| Spin | Q and E, or J and L | Hold a yellow button |
| Pause | P or Escape | The pause button |

- Stop spinning in a green circle to pick a grocery. With all nine, do the same at the checkout.
  The list changes, but the birthday candles are always on it, halfway down the candy aisle.
- He faces backward, and the yellow beam is what he sees. When a treat's ring fills, he craves it.
- A craving raises his fuss quickly while he sees it, slowly while it's near, and a little from
  anywhere. So do crashes, more than two pirouettes in a row, and plain boredom.
- At 70% fuss he has a near tantrum. At 100% he melts down, and you pay for what you have.
- If a craving stays within his reach, he grabs it and goes suspiciously quiet. You pay for that too.
- The lobster tank, the rotisserie and the pinwheel each calm him for five seconds in all. While he
  watches one, he sees no treats, though he still reaches for any that he remembers.
- On the wet floor, below the candy aisle, the wheels have a fifth of their grip. The cart is slow
  to speed up, stop or turn there.
- A finished trip earns up to five stars. The browser keeps your best in each of his three moods.

## The screen

- A small screen has a map, which never covers the store and never moves. It's beside the list on an
  upright screen, and in a strip to the right of the store on a sideways one.
- His cravings are pictured strongest first, as many as fit and at least two, and any others are
  counted, as in "+3". In a short row, "Wants" gives way to them. A screen reader gets every name.
- With a larger default text size, from 16 to 24, the meter's and the cravings' words grow as far as
  the screen has room. The two buttons stop at 44 pixels, and everything else keeps its size.
- Pause and Mute take a tap whatever other fingers are down. It counts as the finger lifts, unless
  it has slid off the button. A dialog's buttons are the browser's own, and need a lone finger.

## Shopping a week

"Shop a week" is five trips, each with its own list. He's "Just napped" on Monday and Tuesday,
"Before lunch" on Wednesday and Thursday, and "Skipped his nap" on Friday. Nothing runs on any day
until you steer, and a meltdown ends only that day.

- **The store.** Monday's treats stand where a single trip has them. Each night at least eight move
  to spots that were empty, and the candy aisle always holds at least four.
- **His memory.** He wakes with yesterday's two strongest cravings, at a new craving's strength, and
  they cost that day's "never craved" star. Ties go by the catalog. Everything else starts afresh.
- **Ghosts.** He remembers a craving where he last saw it. Nearness, his arm and the dotted line go
  by that place, which has a ghost if the treat has left it. One undistracted glimpse corrects it.
- **Coming up empty.** If he reaches for a ghost for 0.6 seconds, he gets nothing and says so. That
  ends the craving, and upsets him as much as a crash. A fresh 0.7 seconds of looking brings it back.
- **The money.** Grabbed treats and each day's tax come out of $10.00, which can go below zero. After
  Friday's receipt, a statement lists the five days, their sums and what's left.
- **The sale.** On Thursday and Friday every treat is 40% off, to the nearest cent, even if he melts
  down. The dashboard says so, and the tax and the treat money go by the sale prices. If he grabbed
  anything, the receipt says what you saved, before tax. The sale changes only money, and never the
  price of a grocery or a single trip. A week that was begun before there was a sale has it on the
  days that are left. A day that had already ended keeps the prices on its receipt, so that the
  statement still matches.
- **Saving.** A day is saved as it ends. "Continue" starts the first unfinished day, or shows the
  statement if you haven't seen it. You're asked before an unfinished week is replaced.
- **The best week** has the most stars, and then the least time, of those with five paid trips and no
  overspending. A week's days set no single-trip records.

## The rules, and how they're checked

The rules are in site/src/rules. The game moves in ticks, at 60 a second, and the store is 1,600
units wide. Every proof below has the same limits:
- It covers the rules, and not the page that uses them. It's only tested that the page hands them
  the right cart, day, prices and mood, and that it draws and saves their answers.
- It takes where he sits and which way he looks from the cart's motion, which is only tested.
- It believes a saved week or record that's well formed, even one that was edited by hand.
- It says nothing if the game stops on an error, and it isn't proved that it never does.

**He craves only what he has seen, and shelves block his view.**
- Proved: he can see a thing just when it's within 340 units and 45 degrees of his gaze, and the
  line to it touches no shelf. Every fixture counts as a shelf, apart from the fruit stands, the
  flowers, the exhibits and the till.
- Proved, of every treat: during a trip, a craving starts or grows only on a tick when he can see it.
  It takes at least 0.7 seconds of seeing in all, that day or earlier in the week, and no treat gets
  into the cart without that. Unless he's distracted, every such tick builds his interest, which
  becomes a craving just when it's full. Only a grab or coming up empty ends a craving during a trip.
- Proved: he remembers a craving just where he last saw it while undistracted.
- Proved: he goes to bed with two of his cravings, or all if fewer, and leaves out none that's
  stronger. He wakes with just those, at the places that he remembered, and with none on Monday. His
  other rings, his fuss and the distractions start afresh, and the cart starts empty.
- Proved, of each tick of a trip: he's distracted just when he can see a distraction that has some
  of its five seconds left. Only watching uses them up, and nothing gives them back.
- Only tested: that he faces backward, that every treat is on display where he can see and grab it,
  a new craving's strength, that a tie at bedtime goes by the catalog, and that the shelves, the beam,
  the rings and the ghosts on the screen match the rules.

**He always reaches for the strongest craving that he remembers within arm's length.**
- Proved: if he remembers any craving within 78 units, he reaches for one of those, and none of them
  is stronger. He does so on every tick of a trip, even while he's distracted or spinning.
- Proved: his hand closes just when he has reached for that same one for 0.6 seconds without a break.
  Switching to another starts the count again. The treat goes into the cart just if it's where he
  remembers it, and so really within 78 units. Otherwise his interest in it starts from nothing.
- Only tested: how fast a craving grows and fades, that a tie goes to the first treat in the catalog,
  that he pines by the place that he remembers and his arm is drawn toward it, and how much coming up
  empty upsets him.

**The receipt matches the cart item for item, and adds up to the cent.**
- Proved, at usual prices and at sale prices: each item is on the receipt as often as it's in the
  cart, with groceries as purchases and treats as grabbed. The lines add up to the subtotal, the tax
  is 8% of the treats to the nearest cent, and the total is the subtotal plus the tax.
- Proved: nothing leaves the cart or is in it twice, and its groceries are all from the list, which
  never changes. Each is picked only within its circle. Paying happens only at the checkout, with
  nothing missing, and the cart doesn't change after that or a meltdown.
- Only tested: the prices themselves, that the list has nine things, that waiting does pick or pay
  and how long that takes, and the printing. Tests read back every printed row for generated carts,
  for one of everything in the store, and for a trip with a near tantrum of each kind.

**The sale is on Thursday's and Friday's treats, and changes only money.**
- Proved: of the five days, just those two have sale prices. A sale price is 60% of a treat's usual
  one to the nearest cent, so nothing is dearer or free. Groceries keep their usual prices.
- Proved: the saving is the cart at its usual prices, less the subtotal. There's one just when he
  grabbed something in the sale.
- Only tested: that a single trip has no sale, the words on the dashboard and the receipt, and weeks
  that were saved before the sale.
- Only tested: that the same driving ends the same way. A trip is never told the prices, and four
  Thursdays and Fridays are replayed against how they ended before there was a sale.

**The statement matches the five receipts to the cent, and counts each day once.**
- Proved: a trip is added to an unfinished week just if the trip is over and the week still matches
  the page's copy from that morning. It's kept with its cart, its weekday's prices, its stars and its
  time, and no earlier day changes.
- Proved: the statement has one row for each day, with the total and the treats with tax of that
  cart's receipt, at the prices that were kept. Each column adds up, and what's left is $10.00 less
  the treats.
- Proved: the best week is replaced just by one with five paid trips and no overspending that has
  more stars, or as many in less time.
- Only tested: that a day counts just once after a reload or beside a second tab, the money on the
  dashboard, and the printing. One test plays a whole week with reloads, and compares the statement
  with its five receipts.

**The store changes each night.**
- Proved, of a night's moves: a treat stays put, or goes to one of the treats' spots that was empty.
- Only tested: that each day's store follows from the day before's, that at least eight move, never
  two to one spot, that the candy aisle keeps four, and each day's mood and list. Every spot is tested
  for being seen and grabbed, out of view at the door, and clear of the signs and the goods.
- Only tested: that a careful player can finish any day. An autopilot finishes generated days, with
  any two waking cravings.

**His fuss, the stars and the records.**
- Proved, of each tick of a trip: he melts down just at 100% fuss, and can't be at 70% without a near
  tantrum on record. None is ever struck off.
- Proved, of the rule that updates his fuss: it notes one near tantrum when that reaches 70%, and no
  more until it has been below 50%. If it's told that he's distracted and nothing is upsetting him,
  his boredom eases and his fuss doesn't rise.
- Only tested: that a trip tells that rule when he's distracted and what's upsetting him, how much
  each upset adds, and which one is blamed. So it's only tested that a distraction calms him in play.
- Proved: a trip earns stars just when it's paid for. Each mood has its own record, which is replaced
  just by more stars, or as many in less time.
- Only tested: which stars are earned, and that a trip counts toward the mood that it was played in.

The cart's motion, the clock, his face, the controls and the layout are only tested. An autopilot
finishes generated lists in every mood, a random driver plays trips to their end, and page tests play
whole trips by the keys. The view, the map and the dashboard are measured on 18 sizes of touch screen
or more. The dashboard is also measured with up to fourteen cravings, and with two at default text
sizes of 16, 20 and 24. No test measures the list's "That's everything" notice. Phones and fingers
are only emulated. Tests check each sound's tones and when it's due, but nobody has listened to them.

Saves are checked for damage as they're read. The three single-trip records are all ignored if any is
damaged. The week and the best week are each saved apart from those, and a damaged one costs only
itself.

## Choices where the brief is silent

- Tall shelves block his view. He sees over the fruit stands, the flowers, the exhibits and the
  till, and round his parent.
- Shelves don't stop his arm, so he can grab a treat that he remembers through a shelf's corner.
- A meltdown on the last tick of paying wins, and leaves the trip unfinished.
- Each hard contact is a crash, so a nose-then-tail bump is two.
- A near tantrum or a meltdown is blamed on that tick's worst trouble, or else on "Sheer boredom".
- Glimpses add up, and his interest fades six times more slowly than it builds.
- He grabs each treat once at most, and doesn't want it again.
- A second near tantrum counts only after his fuss has dropped below 50%.
- Escape closes whichever dialog is open. Enter presses the button that has the focus, or else the
  dialog's main one. Each acts once for each press, however long it's held.
- Enter does nothing in the statement's first second, even on "Done", since a closed statement is
  gone for good. A click, Space and Escape don't wait.
- The steering keys go by their place on the keyboard, whatever their letters.
- Leaving the tab or the window pauses the trip, and a reload abandons it. In a week, that or
  "Abandon the cart" leaves the day to be played again.
- Eight to ten treats move each night, and never onto the three Monday spots that crowd a sign.
- Staring at a ghost doesn't correct him. A glimpse of the treat in mid-reach does, and his stretch
  carries on if the new place is within reach too.
- A week's time is the sum of the whole seconds on its receipts, so the statement adds up as printed,
  and weeks that show the same time are tied.
- The statement counts as seen once it has been shown, and the week is unfinished until then.
- If two tabs play the same day, the first to end it counts, and the other says that it didn't.
- The receipt's total is repeated under the verdict on every screen, since a receipt can be longer
  than a phone.

## Stet's parts

The page uses the starter's look, its icons, widgets/dialog, and extra/data_table for the week's
statement. It leaves out these:
- extra/data_table for the receipt, which is a strip of till paper with no headers, sorting or search.
- widgets/shortcuts, which runs a command on a press, where steering needs keys that are held.
- widgets/toasts, since the player's eyes are on the cart, so news comes in a speech bubble there.
- extra/zoomable, since the view follows the cart, and a drag steers instead of panning.
