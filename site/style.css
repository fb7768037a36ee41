@import "stet/look";

@palette { color: #8fd16a }

:root {
  --font-size: 14px;
  --font-heading: "Iowan Old Style", "Palatino Linotype", Palatino, Georgia, serif;
  --night: #0a1a19;
  --bark: #122624;
  --edge: #24423d;
  --cream: #f3efd9;
  --soft: #a7c1b2;
  background: var(--night);
}

body { background: var(--night); }

/* The picture is as large as the window's height allows, and the rest is arranged round it. */
.game {
  --background: var(--night);
  --card: var(--bark);
  --popover: var(--bark);
  --muted: var(--bark);
  --muted-foreground: var(--soft);
  --secondary: #21403a;
  --accent: #2b5048;
  --border: var(--edge);
  display: grid;
  grid-template:
    "header header" auto
    "stage aside" auto
    "footer aside" 1fr
    / minmax(0, max(640px, (100dvh - 194px) * 1100 / 720)) 340px;
  justify-content: center;
  gap: 12px 14px;
  min-height: 100dvh;
  padding: 10px 16px 12px;
  background: none;
  color: var(--cream);
}

.game > header { grid-area: header; display: flex; flex-wrap: wrap; align-items: center; gap: 8px 18px; }
.game > aside { grid-area: aside; display: flex; flex-direction: column; gap: 10px; }
.game > footer { grid-area: footer; display: flex; flex-wrap: wrap; align-self: start; gap: 10px; }
/* The title shrinks to the room that the rest leave it. With too little, they take a second row. */
.game hgroup { flex: 1 160px; margin: 0; container-type: inline-size; }
.game hgroup p { margin: 0; color: var(--soft); font-size: 13px; line-height: 1.2; }
.game h1 { margin: 0; font-size: min(1.65rem, 9cqi); font-style: italic; font-weight: 500; }
.game h2 { margin: 0; font: 600 1.15rem/1.3 var(--font-heading); letter-spacing: 0; }

.game > * > section {
  padding: 10px 14px 12px;
  border: 1px solid var(--edge);
  border-radius: 12px;
  background: var(--bark);
}

.dot { display: inline-block; width: 9px; height: 9px; margin-inline-end: 6px; border-radius: 50%; }

.stage { grid-area: stage; position: relative; overflow: hidden; border-radius: 12px; }
.stage canvas { display: block; width: 100%; height: auto; border-radius: 12px; }
#branch { position: absolute; inset: 0; outline-offset: -2px; touch-action: none; }
.news {
  position: absolute;
  inset: 8px 8px auto 250px;
  width: fit-content;
  margin: 0 auto;
  padding: 3px 12px;
  border-radius: 1em;
  background: rgb(10 26 25 / 0.8);
  font: italic 14px var(--font-heading);
  pointer-events: none;
}
/* It's over the canopy, though in a very small picture it can cover a handle on the top limb. */
.undo { position: absolute; top: 8px; left: 8px; }
.undo:disabled { opacity: 1; background: var(--bark); color: #6f8d81; }
#branch.can-grab { cursor: grab; }
#branch.holding { cursor: grabbing; }

.tools { display: flex; }
.segmented { background: #21403a; }

.forecast { display: flex; gap: 16px; margin: 0; padding: 0; list-style: none; color: var(--soft); }
.forecast li { display: flex; align-items: center; gap: 7px; margin: 0; line-height: 1.15; }
.forecast li:first-child { color: var(--cream); font-weight: 600; }
.season { margin: 0; font-weight: 600; line-height: 1.15; white-space: nowrap; }
.forecast li.dry, .season.dry { color: #f2c96b; }
.forecast small, .season small { display: block; font-size: 11px; }
.forecast svg { width: 22px; height: 22px; }

.ledger { flex: 1; font-variant-numeric: tabular-nums; }
.shares { display: flex; height: 8px; margin: 6px 0; overflow: hidden; border-radius: 4px; }
.ledger dl { display: grid; grid-template-columns: repeat(4, 1fr); gap: 0 8px; margin: 0; }
.ledger dl div { display: block; }
.ledger dt { color: var(--soft); font-size: 12px; white-space: nowrap; }
.ledger dd { margin: 0 0 0 15px; font-weight: 600; line-height: 1.2; }

.game section > header { display: flex; align-items: center; gap: 6px; margin-bottom: 8px; }
.game section > header h2 { margin-inline-end: auto; }
.game section p { margin: 0; }

.facts { display: grid; grid-template-columns: auto 1fr; align-content: start; gap: 3px 10px; margin: 0; font-size: 13px; }
.facts dt { color: var(--soft); }
.facts dd { margin: 0; font-variant-numeric: tabular-nums; }

.pool .portrait { display: flex; gap: 12px; }
.pool .portrait canvas { flex: none; width: 124px; height: 124px; border-radius: 10px; background: linear-gradient(#4f9480, #1f5a56); }
.pool .portrait .parched { background: linear-gradient(#a67f3c, #6b4620); }
.pool .facts .warning { display: inline-block; }
.pool select { width: auto; background-color: transparent; }
.tenant { min-height: 62px; margin: 8px 0 4px; font-size: 13px; }
.tenant label, .controls label { display: grid; grid-template-columns: 52px 1fr 68px; align-items: center; gap: 8px; font-size: 13px; font-weight: 400; }
.tenant label > :last-child, .controls label > :last-child { text-align: end; font-variant-numeric: tabular-nums; }
.tenant label > *, .controls label > * { grid-column: auto; }
.tenant meter, .controls input { width: 100%; margin: 0; }
.controls { display: grid; gap: 4px; padding-top: 8px; border-top: 1px solid var(--edge); }

.nudges { display: grid; grid-template-columns: 54px repeat(4, 1fr); align-items: center; gap: 6px; font-size: 13px; }
/* It has room for two lines, so that nothing jumps as a wick starts and stops. */
.wick { display: grid; grid-template-columns: 54px 1fr 100px; align-items: center; gap: 6px; min-height: 34px; font-size: 13px; line-height: 1.25; }
#wick { color: var(--soft); }
#wick.filling { color: #8fe0e6; }

.game section > header small, .round small { color: var(--soft); }
.choices { display: flex; flex-wrap: wrap; gap: 5px; margin-bottom: 8px; }
.choices button { position: relative; gap: 0; padding-inline: 8px; }
.choices button[aria-pressed="true"] { background: var(--cream); color: var(--night); }
.choices .wanting::after {
  content: "!";
  position: absolute;
  inset: -6px -3px auto auto;
  width: 14px;
  border-radius: 50%;
  background: #f2c14b;
  color: var(--night);
  font: 700 11px/14px var(--font-sans);
}
.round { margin: 3px 0 0; padding-inline-start: 84px; font-size: 13px; }
.round li { margin: 0; }
.round small { font-size: inherit; }

.game > aside > .goal { border-color: #6d6a35; background: #25301f; font-size: 13px; }
.game .goal > header { margin-bottom: 3px; }
.goal small { white-space: nowrap; }
.toasts { --toasts-inset: 110px auto auto 28px; }

.game dialog { border: 1px solid var(--edge); background: var(--bark); color: var(--cream); }
.game dialog h2 { font-size: 1.5rem; }
.game dialog > header { display: flex; align-items: center; justify-content: space-between; gap: 12px; margin-bottom: 10px; }
.game dialog h3 { margin: 14px 0 2px; color: #c9e59a; font-size: 1.1rem; }
.help, .notebook { width: min(44rem, 100vw - 24px); max-width: none; }
.notebook td { height: auto; padding-block: 5px; }
.help p { margin: 0 0 6px; }
.notebook { height: min(38rem, 100dvh - 40px); }
.journal { margin: 0; padding: 0; list-style: none; }
.journal li { margin: 0; padding: 5px 0; border-bottom: 1px solid var(--edge); }
.journal small { display: inline-block; width: 4rem; color: var(--soft); }
.celebration { text-align: center; }
.celebration canvas { width: 100%; height: auto; }
.celebration p { margin: 4px 0 16px; }
.celebration .stats { display: grid; grid-template-columns: repeat(3, 1fr); margin-bottom: 16px; }

.pups .kinds { display: flex; gap: 6px; margin-top: 6px; }
.pups button { display: grid; gap: 0; height: auto; padding: 5px 9px; line-height: 1.25; }
.pups button small { color: var(--soft); font-size: 11px; font-weight: 400; }
.game h2 small { color: var(--soft); font: 12px var(--font-sans); }

/* The header is taller here, and a toast mustn't cover Undo. */
@media (max-width: 1020px) {
  .toasts { --toasts-inset: 140px auto auto 28px; }
}

@media (max-width: 900px) {
  .game { display: flex; flex-direction: column; justify-content: start; gap: 8px; padding-inline: 8px; }
  .game > aside, .game > footer { display: contents; }
  .game > header { gap: 6px 12px; }
  .game hgroup { flex: none; width: 100%; }
  .game h1 { font-size: 1.4rem; }
  .forecast { flex: 1; }
  .pool, .pups { order: 1; }
  .mothers, .ledger { order: 2; flex: none; }
  .pups button { flex: 1; }
  .toasts { --toasts-inset: auto 8px 8px auto; }
}

/* A finger can't scroll the page by the picture, so that never fills the screen. */
@media (max-width: 900px) and (orientation: landscape) {
  .stage { align-self: center; width: min(100svh * 1100 / 720, 100vw - 96px); }
}

/* On a phone, the picture and Undo stay in view while the other controls scroll under them. */
@media (max-width: 600px) and (orientation: portrait) {
  .stage { position: sticky; top: 0; z-index: 1; border-radius: 0; background: var(--night); }
  .news { inset: 3px 0 auto; font-size: 12px; }
  .undo { position: static; display: flex; width: 100%; height: 34px; margin-top: 4px; }
  .game > header { display: grid; grid-template-columns: minmax(0, 1fr) auto; gap: 4px; }
  .game h1 { font-size: 1.25rem; }
  .game hgroup p, .forecast li:last-child { display: none; }
  .tools { grid-area: 1 / 2; justify-self: end; }
  /* Both days fit on a line at this size. In a wider font, tomorrow goes under today. */
  .forecast { flex-wrap: wrap; gap: 0 8px; font-size: 13px; }
  .season { grid-area: 3 / 1 / auto / -1; font-size: 13px; white-space: normal; }
  .season small { display: inline; font-size: inherit; font-weight: 400; }
}

/* The narrowest phones have no room for the forecast's icons, or for four counts in a row. */
@media (max-width: 380px) and (orientation: portrait) {
  .forecast svg { display: none; }
  .segmented button { padding-inline: 8px; }
  .ledger dl { grid-template-columns: 1fr 1fr; }
}
