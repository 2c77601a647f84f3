/* The row of his cravings. What's in it never changes its size, so the store doesn't jump. */

.cravings {
  display: flex;
  align-self: start;
  align-items: center;
  height: 28px;
  container-type: inline-size;
  color: #d9c8e4;
  line-height: 28px;
  white-space: nowrap;
}

.wants { margin-right: 0.1em; }

/* In a short row, the word gives way to a third picture. A screen reader still gets it. */
@container (width < 200px) {
  .crowded .wants { position: absolute; width: 1px; overflow: hidden; clip-path: inset(50%); }
}

/* Each picture takes 30 pixels, and so does a count. */
.pictures { display: flex; flex: 1; align-items: center; container-type: inline-size; }
.pictures :is(.item-icon, .more) { flex: none; width: 28px; margin-left: 2px; }
.craving { display: flex; }

.craving .item-icon {
  max-width: none;
  height: 28px;
  padding: 2px;
  border-radius: 50%;
  background: #ffe3ef;
}

.more { display: none; color: var(--paper); font-size: 13px; text-align: center; }

/* A count shows if there's no room for two more things, and it hides whatever comes after it. So the
   count after n pictures shows below (n + 2) * 30 pixels, and with 14 treats, n goes from 2 to 12.

   Each line is spelled out, since a container query can't read n from the element. Sharing the rest
   by `display: var(…)`, or working out a width by `calc()`, would be too much for the simulated
   browser. The tests in which he craves something would move to Chromium, and take four times as
   long. */
@container (width < 120px) { [data-after="2"] { display: block; ~ .more, ~ * svg { display: none; } } }
@container (width < 150px) { [data-after="3"] { display: block; ~ .more, ~ * svg { display: none; } } }
@container (width < 180px) { [data-after="4"] { display: block; ~ .more, ~ * svg { display: none; } } }
@container (width < 210px) { [data-after="5"] { display: block; ~ .more, ~ * svg { display: none; } } }
@container (width < 240px) { [data-after="6"] { display: block; ~ .more, ~ * svg { display: none; } } }
@container (width < 270px) { [data-after="7"] { display: block; ~ .more, ~ * svg { display: none; } } }
@container (width < 300px) { [data-after="8"] { display: block; ~ .more, ~ * svg { display: none; } } }
@container (width < 330px) { [data-after="9"] { display: block; ~ .more, ~ * svg { display: none; } } }
@container (width < 360px) { [data-after="10"] { display: block; ~ .more, ~ * svg { display: none; } } }
@container (width < 390px) { [data-after="11"] { display: block; ~ .more, ~ * svg { display: none; } } }
@container (width < 420px) { [data-after="12"] { display: block; ~ .more, ~ * svg { display: none; } } }
