# Reviews

Of the bugs below, only the pirouette that never happened is still open. The owner has settled all
the questions as the game plays today.

## 2027-01-08, at c7d1d9f

I found two small bugs, both on the page. I found none in what he sees, what he reaches for or the
money.

### Bugs, worst first

1. **On a phone, his cravings cover each other and run into the clock.**
   - Input: a touch screen of 320 by 568. Continue a week on Friday, with $7.77 overspent and two
     waking cravings. Fetch the list from west to east without turning the cart. In the week with
     seed 2, he has four cravings at 0:11 and six at 0:17. A single trip shows it too.
   - Right answer: nothing on the dashboard is "cut off or overlapping", as case 8 of the sale's
     ticket asks for this screen and day.
   - What it did: from three cravings on, the pictures overlap, and from four, the last one runs
     into the clock. With six, it spans x = 153 to 181 and the clock starts at 169, so part of the
     clock's first digit is lost against it. The other five show 11 of their 28 pixels, so the
     strongest craving can't be made out and only the weakest is whole. With seven, it runs into
     the clock at 360, 375 and 390 pixels too.

2. **Enter does nothing on the receipt or the statement.**
   - Input: end a single trip or a day, wait for the receipt, and press Enter. Or open the week's
     statement, whose only button is "Done", and press Enter.
   - Right answer: README.md says "Escape closes whichever dialog is open, and Enter presses its
     button". It does on the pause screen.
   - What it did: the dialog stayed open. Tab and then Enter worked on the receipt. If that's meant
     to keep a receipt from being skipped, it's README.md that's wrong.

### For the owner to decide

Each of these looks deliberate. I tried them all, and each could cost a player something.

- **Should an old save's finished Thursday and Friday get the sale?** They don't. The ticket's case 6,
  saved with all five days done before the sale, ends $1.87 overspent and not with $0.72 left.
- **Should the last statement be kept?** A reload while it's showing loses it for good, as does
  "Done". On a phone of 375 by 667, "Done" appears partly where "See the statement" was. A quick
  double tap is ignored, but a second tap about 0.6 seconds later closes it.
- **Should the player be told of a damaged save?** A week that's cut short just has no "Continue".
  One damaged single-trip record hides the good ones too, and after the next paid trip only that
  trip's record is left. Neither shows a message.
- **Should a best week allow second tries?** Abandoning a day before it ends leaves no trace, so a
  player can undo any grab, and retry a day until it goes well.
- **Should the keys go by their letters?** They go by their place, but the help names letters. The
  key that a French keyboard marks Q slides the cart west, where the help says that it spins.

### What I tried

- **The built page, in Chromium.** A whole paid week at a phone's size, with its statement checked
  against the five receipts. Double clicks and taps, Escape through each dialog, a drag that ends
  outside the store, dark mode, and phones held both ways.
- **Saving.** Two tabs on one Friday, Back to a page from before the week began, storage that fills
  in mid-week or is refused, saves from before the sale, and damaged saves. No day counted twice,
  and a save that failed was reported.
- **The rules, in tests that I didn't commit.** 150 weeks of random driving, with 3.2 million ticks,
  1,359 grabs and 104 empty reaches. He always remembered a craving where he last saw it, and
  grabbed only within 78 units. The cart never entered a fixture, each save read back the same, and
  the treat money matched my own sums. In 30,000 more weeks, every night moved eight to ten treats
  to empty spots and left four or more in the candy aisle.
- **What's called proved.** In a scratch copy, `stet prove` still passed with these five slips made
  together. README.md now says that each of these jobs is only tested:
  - The page rings up a trip at another day's prices.
  - The page files a record under the wrong mood.
  - The page counts a trip though another tab has already ended that day.
  - A day's store doesn't follow from the day before's.
  - Watching a distraction never calms him.

## 2027-01-08, at a0f62b7

The code is the same as in the review above, so its bugs and questions stand. I looked where it
didn't, and found four more small bugs. None loses a save or touches the money. I saw each on the
built page in Chromium, with phones emulated.

### Bugs, worst first

1. **On an upright phone, the map hides the treat that he's staring at.**
   - Input: a touch screen of 375 by 667. Start a single trip, slide north to the corner by the
     bakery, near (127, 142), and hold "Spin left" for 0.4 seconds, so that he faces east.
   - Right answer: the cupcake and its filling ring can be seen. The ring is the player's warning
     of a craving, and the store shows this part of the shelf.
   - What it did: the map covered the cupcake and nearly all of its ring. He said "Ooh?" with
     nothing to be seen, and then craved it. The cupcake is wholly covered at 320 by 568 and 360 by
     640, and two thirds covered at 390 by 664. At 320, the map also hides the bread, and along
     the back wall it covers up to a third of the cart and of his speech bubble.

2. **The pause button does nothing while a thumb is on the controls.**
   - Input: a touch screen of 390 by 780. Start a trip, keep one finger on the store or on a spin
     button, and tap Pause with another.
   - Right answer: it pauses. README.md gives that button as the way to pause by touch, and the
     game is played with two thumbs.
   - What it did: three taps were ignored, and the clock ran on. So were taps on Mute. Both worked
     once the first finger was lifted.

3. **With larger text on a phone, the fuss meter covers the clock.**
   - Input: a touch screen of 375 by 667, with the browser's default font size at 20 or 24 in place
     of 16. Start a trip. It needs no cravings, unlike bug 1 of the review above.
   - Right answer: the clock can be read, since a star depends on it.
   - What it did: at 20, the meter ran 25 pixels into the clock. At 24, it hid the clock's top half
     and "No cravings" ran across the rest.

4. **The receipt counts a pirouette that never happened.**
   - Input: start a week. Hold Left and Q for 55 or 56 ticks, which is just as the cart hits the
     wall, and then Left and E for 62. Let go, and wait for the meltdown.
   - Right answer: "Pirouettes 0". The cart turned about 190 degrees one way and then came back.
   - What it did: "Pirouettes 1". With 57 ticks it printed 0. It's rare, since the player has to
     reverse within a tick or two of a crash.

### For the owner to decide

- **Should the welcome screen open at its top?** On a short screen it opens scrolled down to "Start
  shopping". At 320 by 568, 568 by 320 and 667 by 375, a newcomer doesn't see the game's name or
  what it's about. At the first two, "Get the groceries" is out of view as well. At 360 by 640 it
  does open at the top, but a saved week's "Continue" is then out of view.
- **Should a short laptop window have the map?** At 1280 by 570, Friday starts with the back wall
  and its groceries off the screen, and there's no map. They come into view as the cart goes north.
- **Should the page say when a week has been erased?** If the site's data is cleared during a day,
  the receipt says "Your week has moved on in another tab", though there's no other tab.

### What I tried

- **The proved rules, on the built page.** I drove 18 weeks at random, and checked 350,000 frames
  against my own geometry. Rings filled just when he could see the treat, leaving aside frames with a
  distraction in view or a treat on the very edge of his sight. His arm always pointed at the first
  craving on the dashboard that was within reach, including 234 frames with a choice. All 212 grabs
  were within reach. The 90 receipts, all from meltdowns, and the treat money matched my own sums.
- **The cart's motion, in tests that I didn't commit.** In 6,000 runs of random keys that began by
  corners and nooks, it never got stuck or ended in a fixture. Scraping past the join between the
  bakery and the deli wasn't a crash at any of 72 headings.
- **Other screens and browsers' settings.** The same keys gave the same receipt at 15, 30, 60, 144
  and 240 frames a second. High contrast loses the fuss bar, but keeps its figure. Sound starts even
  if the trip was begun by Escape, and muting reaches a second tab. A held Enter doesn't press the
  Pause or Mute button that gets the focus back. Forty trips in a row added under 1 MB to the heap,
  though each left about 160 nodes behind.
- **Weeks edited by hand.** A negative or huge seed, huge times, and memories that are doubled or
  outside the store all played to a receipt. Six days or three memories are refused.
