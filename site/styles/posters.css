/* The dialogs. */

dialog::backdrop { background: #2a1d3399; backdrop-filter: none; }

.poster {
  display: grid;
  justify-items: center;
  gap: 16px;
  width: min(520px, 100vw - 20px);
  max-width: none;
  max-height: calc(100dvh - 20px);
  margin: auto;
  padding: 38px 28px 26px;
  border: 3px solid var(--ink);
  border-radius: 22px;
  background: repeating-linear-gradient(90deg, var(--candy) 0 28px, #ffe3ef 28px 56px) top / 100% 16px no-repeat local var(--paper);
  color: var(--ink);
  font-size: 15px;
  text-align: center;
}

.poster > * { margin: 0; }
.poster :is(h1, h2, p, ul, li) { margin: 0; padding: 0; }
.poster h2 { font-size: 30px; font-weight: 900; line-height: 1.15; }
.poster button { height: auto; padding: 10px 18px; font-size: 15px; font-weight: 700; }
.poster button.big { padding: 13px 40px; font-size: 19px; }
.choices { display: flex; flex-wrap: wrap; justify-content: center; gap: 10px; }
.week-note { display: flex; align-items: center; gap: 10px; }

.welcome { width: min(720px, 100vw - 20px); }
.title { display: flex; align-items: center; gap: 16px; }
.title .face { width: clamp(64px, 16vw, 104px); }

.title h1 {
  color: #e5156f;
  font-size: clamp(34px, 9vw, 62px);
  font-weight: 900;
  line-height: 1;
  text-align: left;
}

.title small { display: block; color: var(--ink); font-size: 0.45em; font-weight: inherit; }
.pitch { font-size: 17px; }

.lessons { display: grid; grid-template-columns: repeat(3, 1fr); gap: 18px; list-style: none; }

.lessons li {
  display: grid;
  align-content: start;
  justify-items: center;
  gap: 6px;
  line-height: 1.3;
}

.lessons svg { width: 165px; }
.lessons b { display: block; font-size: 16px; }

.poster .keys {
  display: flex;
  flex-wrap: wrap;
  justify-content: center;
  justify-self: stretch;
  gap: 6px 26px;
  padding: 12px;
  border-radius: 12px;
  background: #f3ead8;
}

.keys span { display: flex; align-items: center; gap: 4px; }
.keys b { margin-right: 4px; }
.keys small { flex-basis: 100%; color: #63566b; font-size: 13px; }

.keys kbd {
  display: grid;
  place-items: center;
  width: 28px;
  height: 28px;
  border: 2px solid var(--ink);
  border-bottom-width: 4px;
  border-radius: 6px;
  background: #fff;
  color: var(--ink);
  font-size: 14px;
  font-weight: 800;
}

/* A device that's played by fingers is told about those instead of the keys. */
.poster .touch-help { display: none; }

@media (pointer: coarse) {
  .poster .keys { display: none; }
  .poster .touch-help { display: block; }
}

.moods { display: grid; grid-template-columns: repeat(3, 1fr); justify-self: stretch; gap: 8px; }

.moods button {
  flex-direction: column;
  gap: 2px;
  padding: 8px 4px;
  border: 2px solid #ddd0bb;
  white-space: normal;
}

.moods [aria-pressed="true"] { border-color: var(--ink); background: #ffe680; color: var(--ink); }

@media (max-width: 620px) {
  .poster { gap: 12px; padding: 28px 14px 16px; font-size: 14px; }
  .poster button.big { padding-inline: 10px; font-size: 15px; }
  .pitch { font-size: 15px; }
  .lessons { grid-template-columns: 1fr; gap: 8px; }

  .lessons li {
    grid-template-columns: 96px 1fr;
    place-items: center start;
    gap: 12px;
    text-align: left;
  }

  .lessons svg { width: 96px; }
  .moods button { font-size: 13px; }
}

@media (max-height: 680px) {
  .poster { gap: 9px; padding-block: 24px 14px; }
  .title .face { width: 64px; }
  .title h1 { font-size: 36px; }
  .lessons svg { width: 96px; }
}
