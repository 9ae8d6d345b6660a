@import "stet/look";
@palette { color: #d81e3f; gray: warm }

:root {
  --ink: #2a1c33;
  --cream: #fff6e0;
  --red: #d81e3f;
  --radius: 10px;
  --font-heading: Rockwell, "Roboto Slab", "DejaVu Serif", Georgia, serif;
}

html, body { margin: 0; height: 100%; overflow: hidden; background: #2f9be0; }
main { position: fixed; inset: 0; color: var(--ink); }
canvas { position: absolute; inset: 0; width: 100%; height: 100%; touch-action: none; }

/* labels.stet says how much room a name has. Taps go through it to the city. */
.names, .leaders { position: absolute; inset: 0; width: 100%; height: 100%; margin: 0; padding: 0; pointer-events: none; }
.leaders { fill: var(--cream); stroke: var(--ink); stroke-width: 1.5px; filter: drop-shadow(0 0 1px white); }
.names li {
  position: absolute;
  translate: -50% -50%;
  margin: 0;
  padding: 0 3px;
  border: 1px solid var(--ink);
  border-radius: 5px;
  font: 700 12px / 15px var(--font-sans);
  list-style: none;
  white-space: nowrap;
  background: var(--cream);
}
.names .on-card { background: #ffd23c; }
.names li:not(.moved)::before {
  content: "";
  position: absolute;
  inset: auto auto 100% calc(50% - 4px);
  border: 4px solid transparent;
  border-bottom-color: var(--ink);
}

/* Each panel is a painted board, with a tap-tap's stripes along its foot. */
.panel {
  box-sizing: border-box;
  border: 2px solid var(--ink);
  border-radius: 12px;
  background:
    repeating-linear-gradient(120deg, #f2385a 0 10px, #ffc21f 0 20px, #14b8c9 0 30px, #8fd63a 0 40px)
      bottom / 100% 5px no-repeat,
    var(--cream);
  box-shadow: 0 3px 0 rgb(42 28 51 / 35%);
}

.notice { position: absolute; inset: 50% auto auto 50%; translate: -50% -50%; padding: 1rem 1.5rem; }

.signboard { position: absolute; top: 12px; left: 12px; padding: 8px 14px 12px; }
.signboard h1 { margin: 0 0 2px; font-size: 1.45rem; font-weight: 800; color: var(--red); }
.signboard p { margin: -2px 0 4px; font-size: 0.78rem; }
.panel dl { display: flex; justify-content: space-between; gap: 16px; margin: 0; }
.panel dt { font-size: 0.72rem; color: #6b5a66; white-space: nowrap; }
.panel dd { margin: 0; font-weight: 700; line-height: 1.1; font-variant-numeric: tabular-nums; }

main > footer {
  position: absolute;
  inset: auto 8px 10px;
  display: grid;
  justify-items: center;
  gap: 6px;
  pointer-events: none;
}

.toolbar { display: flex; align-items: center; gap: 2px; padding: 5px 6px 9px; pointer-events: auto; }
.toolbar button { color: var(--ink); font-weight: 600; }
.toolbar button[aria-pressed="true"] { color: white; background: var(--red); }
.toolbar hr { align-self: stretch; margin: 4px 6px; border: 0; border-left: 1px solid #d9c9a8; }

.prompt {
  margin: 0;
  padding: 2px 12px;
  border-radius: 12px;
  font-size: 0.9rem;
  text-align: center;
  color: var(--cream);
  background: rgb(42 28 51 / 82%);
}

/* Notices stand above the toolbar and its prompt, and pile up away from them. --two-lines is the
   height of the longest. */
.toasts { --toasts-inset: auto auto 8rem 1rem; --two-lines: 4rem; }

/* A wide window has room for them beside the toolbar, which is up to 39rem wide on a touch screen. */
@media (width >= 80rem) and (height >= 480px) {
  .toasts { --toasts-inset: auto auto 1rem 1rem; max-width: calc(50vw - 22rem); }
}

main > aside { position: absolute; top: 12px; right: 12px; display: grid; gap: 8px; width: 17rem; }
aside .panel { padding: 8px 12px 14px; font-size: 0.88rem; line-height: 1.45; }
aside h2 { display: flex; align-items: center; gap: 8px; margin: 0; font-size: 1.05rem; }
aside h2 > small, .driver h2 > button { margin-left: auto; }
aside p { margin: 2px 0 0; line-height: 1.3; }
.driver p { min-height: 2.6em; }

/* It's in the heading, where it stays put as the card's words change, and makes the card no taller.
   A finger may miss it by a little. */
.call-off {
  position: relative;
  height: auto;
  min-height: 0;
  margin-block: -2px;
  padding: 2px 8px;
  border: 1.5px solid var(--red);
  font: 700 0.82rem / 1.2 var(--font-sans);
  color: var(--red);
  background: none;
}
.call-off::after { content: ""; position: absolute; inset: -6px; }

.advice { display: flex; align-items: start; gap: 8px; margin-top: 4px; padding-top: 4px; border-top: 1px solid #d9c9a8; }
.advice span { flex: 1; font-size: 0.93em; line-height: 1.25; }
.advice button {
  width: min-content;
  height: auto;
  padding: 5px 8px;
  border: 0;
  font-size: 0.82rem;
  font-weight: 700;
  line-height: 1.2;
  white-space: normal;
  color: white;
  background: #0b7a40;
}

/* A corner's card goes under the signboard, so that three cards are never stacked over the city. */
.corner { position: fixed; top: 124px; left: 12px; width: 17rem; }
.corner ol { display: inline; padding: 0; }
.corner :is(p, li) { display: inline-block; margin: 0 6px 0 0; }
.corner b { padding: 0 5px; border-radius: 6px; background: #ffd23c; }

.swatch { display: inline-block; flex: none; width: 1.1em; height: 0.8em; border: 1.5px solid var(--ink); border-radius: 3px; }

dialog { border: 2px solid var(--ink); color: var(--ink); background: var(--cream); }
dialog :is(h2, h3) { color: var(--red); }
.fleet { width: min(36rem, 100vw - 1rem); }
.fleet .link { display: inline-flex; align-items: center; gap: 8px; white-space: nowrap; color: var(--ink); }
.fleet :is(table, th, td) { background: none; }
.fleet td { padding-block: 5px; }

.guide { width: min(40rem, 100vw - 1rem); }
.guide h2 { outline: none; }
.sights { display: grid; grid-template-columns: repeat(auto-fit, minmax(15rem, 1fr)); gap: 10px 20px; }
.steps { display: grid; grid-template-columns: 1fr; gap: 10px; }
:is(.sights, .steps) > div { display: block; }
:is(.sights, .steps) dt { font-weight: 700; color: var(--ink); }
:is(.sights, .steps) dd { margin: 0; }
.guide dl.shortcuts { display: grid; grid-template-columns: repeat(3, 1fr auto); gap: 4px 14px; }
.guide dl.shortcuts dd { margin-right: 2rem; }
.guide dl.shortcuts > div { display: contents; }

/* A phone, held either way. */
@media (width < 720px), (height < 480px) {
  .signboard p { display: none; }
  .corner { top: 106px; }
  .driver p { min-height: 0; }
  .toolbar { gap: 0; padding-inline: 3px; }
  .toolbar hr { margin-inline: 2px; }
  .toolbar .tool { flex-direction: column; gap: 0; height: auto; padding: 3px 6px; font-size: 0.7rem; }
  .toolbar .icon { width: 34px; min-width: 0; }
}

/* Upright, the cards go under the signboard. A driver's card leaves that room to any other, and
   goes below the middle. If large type still makes them too tall, they scroll. */
@media (width < 640px) {
  .signboard { inset: 8px 8px auto; }
  main > aside { --top: 96px; inset: var(--top) 8px auto; width: auto; max-height: calc(50% - 20px - var(--top)); overflow-y: auto; }
  .corner { position: static; width: auto; }
  .driver:not(:first-child) { position: fixed; inset: auto 8px 124px; }

  /* Notices then go just above the middle, or just below it if two cards have taken that room. */
  main:has(.driver:nth-child(2)) .toasts { --toasts-inset: auto auto calc(50% + 22px) 1rem; }
  main:has(.driver:nth-child(3)) .toasts { --toasts-inset: auto auto calc(50% - 22px - var(--two-lines)) 1rem; }
}

/* If that would take them down to the middle, the title gives way. */
@media (width < 640px) and (height < 720px) {
  .signboard { padding-block: 3px 9px; }
  .signboard h1 { position: absolute; clip-path: inset(50%); }
  main > aside { --top: 60px; }
}

/* In any short window, the cards and notices close up, and the motto's meaning gives way. */
@media (width < 640px) and (height < 720px), (height < 480px) {
  .driver > small { position: absolute; clip-path: inset(50%); }
  main > aside { gap: 4px; }
  aside .panel { padding: 2px 9px 8px; font-size: 0.8rem; line-height: 1.35; }
  aside h2 { font-size: 0.95rem; line-height: 1.25; }
  .advice { margin-top: 2px; padding-top: 2px; }
  .toasts { --two-lines: 2.7rem; }
  .toast { min-height: 0; padding-block: 4px; font-size: 0.8rem; line-height: 1.25; }
}

/* Sideways, the toolbar leaves the right side to the cards, and to the notices below them. */
@media (width >= 640px) and (height < 480px) {
  main > footer { right: calc(17rem + 20px); }
  .toasts { --toasts-inset: auto 12px 10px auto; max-width: 17rem; }
}

/* If the zoom buttons are there, notices hang beside the cards, and scroll short of the toolbar. */
@media (width >= 860px) and (height < 480px) {
  .toasts { --toasts-inset: 4px calc(17rem + 20px) auto auto; max-width: 16rem; max-height: calc(100% - 5.5rem); overflow-y: auto; }
}

@media (width < 720px) {
  .guide dl.shortcuts { display: none; }
}

@media (width < 860px) {
  .zoomable-buttons { display: none; }
}
