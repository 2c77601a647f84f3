# Reviews

## 2027-01-08, at c7d1d9f

I found two small bugs, both on the page. I found none in what he sees, what he reaches for or the
money.

### Bugs, worst first

1. **On a phone, his cravings cover each other and run into the clock.**
   - Input: a touch screen of 320 by 568. Continue a week on Friday, with $7.77 overspent and two
     waking cravings. Fetch the list from west to east without turning the cart. In the week with
     seed 2, he has four cravings at 0:11 and six at 0:17. A single trip shows it too.
   - Right answer: nothing on the dashboard is "cut off or overlapping", as case 8 of the sale's
     ticket asks for this screen and day.
   - What it did: from three cravings on, the pictures overlap, and from four, the last one runs
     into the clock. With six, it spans x = 153 to 181 and the clock starts at 169, so part of the
     clock's first digit is lost against it. The other five show 11 of their 28 pixels, so the
     strongest craving can't be made out and only the weakest is whole. With seven, it runs into
     the clock at 360, 375 and 390 pixels too.

2. **Enter does nothing on the receipt or the statement.**
   - Input: end a single trip or a day, wait for the receipt, and press Enter. Or open the week's
     statement, whose only button is "Done", and press Enter.
   - Right answer: README.md says "Escape closes whichever dialog is open, and Enter presses its
     button". It does on the pause screen.
   - What it did: the dialog stayed open. Tab and then Enter worked on the receipt. If that's meant
     to keep a receipt from being skipped, it's README.md that's wrong.

### For the owner to decide

Each of these looks deliberate. I tried them all, and each could cost a player something.

- **Should an old save's finished Thursday and Friday get the sale?** They don't. The ticket's case 6,
  saved with all five days done before the sale, ends $1.87 overspent and not with $0.72 left.
- **Should the last statement be kept?** A reload while it's showing loses it for good, as does
  "Done". On a phone of 375 by 667, "Done" appears partly where "See the statement" was. A quick
  double tap is ignored, but a second tap about 0.6 seconds later closes it.
- **Should the player be told of a damaged save?** A week that's cut short just has no "Continue".
  One damaged single-trip record hides the good ones too, and after the next paid trip only that
  trip's record is left. Neither shows a message.
- **Should a best week allow second tries?** Abandoning a day before it ends leaves no trace, so a
  player can undo any grab, and retry a day until it goes well.
- **Should the keys go by their letters?** They go by their place, but the help names letters. The
  key that a French keyboard marks Q slides the cart west, where the help says that it spins.

### What I tried

- **The built page, in Chromium.** A whole paid week at a phone's size, with its statement checked
  against the five receipts. Double clicks and taps, Escape through each dialog, a drag that ends
  outside the store, dark mode, and phones held both ways.
- **Saving.** Two tabs on one Friday, Back to a page from before the week began, storage that fills
  in mid-week or is refused, saves from before the sale, and damaged saves. No day counted twice,
  and a save that failed was reported.
- **The rules, in tests that I didn't commit.** 150 weeks of random driving, with 3.2 million ticks,
  1,359 grabs and 104 empty reaches. He always remembered a craving where he last saw it, and
  grabbed only within 78 units. The cart never entered a fixture, each save read back the same, and
  the treat money matched my own sums. In 30,000 more weeks, every night moved eight to ten treats
  to empty spots and left four or more in the candy aisle.
- **What's called proved.** In a scratch copy, `stet prove` still passed with these five slips made
  together. README.md now says that each of these jobs is only tested:
  - The page rings up a trip at another day's prices.
  - The page files a record under the wrong mood.
  - The page counts a trip though another tab has already ended that day.
  - A day's store doesn't follow from the day before's.
  - Watching a distraction never calms him.
