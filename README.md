# Past the Candy Aisle

A game in a web page. Drift a shopping cart round a supermarket, fetch nine things and pay, while
keeping the toddler in the seat facing away from everything that he'd scream for.

It's written in Stet, and drawn in HTML and SVG. Stet's pages are experimental, and this one has
been tried only in Chromium.

    stet run --watch    # serves the page, and prints its address
    stet test           # runs the tests
    stet prove          # proves the claims

## How to play

| | Keyboard | Touch |
|-|-|-|
| Slide | Arrow keys or W A S D, or drag the mouse | Drag anywhere in the store |
| Spin | Q and E, or J and L | Hold a yellow button |
| Pause | P or Escape | The pause button |

- Stop spinning in a green circle to pick a grocery. With all nine, do the same at the checkout.
  The list changes, but the birthday candles are always on it, halfway down the candy aisle.
- He faces backward, and the yellow beam is what he sees. When a treat's ring fills, he craves it.
- A craving raises his fuss quickly while he sees it, slowly while it's near, and a little from
  anywhere. So do crashes, more than two pirouettes in a row, and plain boredom.
- At 70% fuss he has a near tantrum. At 100% he melts down, and you pay for what you have.
- If a craving stays within his reach, he grabs it and goes suspiciously quiet. You pay for that too.
- The lobster tank, the rotisserie and the pinwheel each calm him for five seconds in all. While he
  watches one, he sees no treats, though he still reaches for any that he remembers.
- A finished trip earns up to five stars. The browser keeps your best in each of his three moods.

## The rules, and how they're checked

The rules are in site/src/rules, apart from the drawings in scene/ and the screens in panels/. Claims
are about calls that return. It isn't proved that nothing panics.

**He craves only what he has seen, and shelves block his view.**
- Proved: a craving starts or grows only on a tick when he can see that treat, and takes at least
  0.7 seconds of seeing in all. No treat gets into the cart without that. He never sees behind him,
  or along a line that touches a shelf. Time alone never makes him forget a craving or its place.
- Only tested: that he does see what's in plain view and comes to crave it, the width and length of
  his view, that he faces backward, and that the beam on the screen matches what he sees.

**He always reaches for the strongest craving within arm's length.**
- Proved: if any craving is within arm's length, he reaches for one that is, and none there is
  stronger. He grabs only what he's reaching for.
- Only tested: that a grab takes 0.6 seconds, that a tie goes to the first treat in the catalog, and
  that his arm is drawn toward the treat.

**The receipt matches the cart item for item, and adds up to the cent.**
- Proved: each item is on the receipt as often as it's in the cart, at its shelf price, with
  groceries as purchases and treats as grabbed. The lines add up to the subtotal, the tax is 8% of
  the treats to the nearest cent, and the total is their sum. The checkout can't be passed with
  anything missing, and the cart doesn't change once the trip is over.
- Only tested: that the page prints those figures, and the receipt's list of near tantrums.

The cart's motion, the fuss, the stars, the records and the controls are tested. An autopilot
finishes generated lists in every mood, and a page test plays a whole trip by the keys. Tests play
a sound and check when some are due, but nobody has listened to them.

## Choices where the brief is silent

- Tall shelves block his view. He sees over the fruit stands, the flowers, the exhibits and the
  till, and round his parent.
- Glimpses add up, and his interest fades six times more slowly than it builds.
- He grabs each treat once at most, and doesn't want it again.
- A second near tantrum counts only after his fuss has dropped below 50%.
- Leaving the tab or the window pauses the trip, and a reload abandons it.

## Stet's parts

The page uses the starter's look, its icons and widgets/dialog. It leaves out these:
- extra/data_table, since the receipt is a strip of till paper with no headers, sorting or search.
- widgets/shortcuts, which runs a command on a press, where steering needs keys that are held.
- widgets/toasts, since the player's eyes are on the cart, so news comes in a speech bubble there.
- extra/zoomable, since the view follows the cart, and a drag steers instead of panning.
