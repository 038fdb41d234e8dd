@import "stet/look";
@palette { color: #d9a441; gray: warm }

:root {
  --font-sans: "Iowan Old Style", "Palatino Linotype", Palatino, Georgia, "Liberation Serif", serif;
  --font-heading: var(--font-sans);
  --font-size: 15px;
  --radius: 4px;
  --brass: #dfb566;
  --dull-brass: #6d5024;
  --ivory: #f3e6c6;
  --soot: #170f09;
}

html, body { margin: 0; height: 100%; color: var(--ivory); background: var(--soot); }
main { position: fixed; inset: 0; display: grid; grid-template: 100% / 1fr 320px; }

/* The map */
.map { position: relative; overflow: hidden; user-select: none; }
canvas { position: absolute; inset: 0; width: 100%; height: 100%; touch-action: none; }
canvas.aiming { cursor: pointer; }
canvas:focus-visible { outline: 2px solid var(--brass); outline-offset: -2px; }
canvas:not(:focus-visible) ~ #map-keys { display: none; }
#map-keys { position: absolute; inset: 2px 2px auto; width: fit-content; margin: 0 auto; padding: 0 10px; background: #170f09e0; font-size: 13px; pointer-events: none; }
.no-gpu { position: absolute; inset: 45% 0 auto; text-align: center; }
.names { margin: 0; padding: 0; list-style: none; pointer-events: none; }
.names li {
  position: absolute; margin: 0; padding: 0 0.45em; translate: -50% 0;
  border: 1px solid #c9a05299; border-radius: 0.25em; background: #170f09e0;
  line-height: 1.3; letter-spacing: 0.04em; white-space: nowrap;
}

/* The cabinet. All that depends on the window's height is at the end of this file. */
aside {
  display: flex; flex-direction: column; padding-inline: 16px; overflow-y: auto;
  border-left: 3px double var(--dull-brass); background: linear-gradient(160deg, #2b1a0e, var(--soot));
}
aside > :not(dialog) { flex: none; margin: 0; }
h1 { margin: 0; color: var(--brass); font-size: 25px; font-variant: small-caps; letter-spacing: 0.02em; }
aside > header { text-align: center; }
aside button { border: 1px solid var(--dull-brass); color: var(--ivory); background: #21150b; }
aside button:enabled:hover { border-color: var(--brass); }
aside button[aria-pressed="true"] {
  color: var(--soot); background: linear-gradient(170deg, #f6dc9a, #cf9f48 55%, #a87a2c);
}
.pairs { display: grid; grid-template-columns: 1fr 1fr; gap: 6px; }
.hint { min-height: 2.7em; color: #cdbb94; font-style: italic; line-height: 1.35; text-align: center; }
.letter { display: grid; place-items: center; min-height: 3.4em; padding: 5px 10px; border-radius: 2px; color: var(--soot); background: #bfd0de; line-height: 1.3; text-align: center; }
.refused { color: #ff9a80; }
.clock, .rush, .service { margin: 0; text-align: center; font-variant-numeric: lining-nums tabular-nums; }
.rush { min-height: 1.5em; color: var(--brass); font-size: 14px; font-style: italic; }
.overdue { color: #ff7a60 !important; }
.ledger { display: grid; grid-template-columns: repeat(4, 1fr); padding-top: 10px; border-top: 1px solid var(--dull-brass); }
.ledger > div { position: relative; display: flex; flex-direction: column-reverse; text-align: center; }
.ledger dt { color: #cdbb94; font-size: 13px; }
.ledger dd { margin: 0; font-size: 21px; line-height: 26px; font-variant-numeric: lining-nums tabular-nums; }
.ledger > div::before { position: absolute; top: 2px; left: -4px; color: var(--brass); }
.equals::before { content: "="; }
.plus::before { content: "+"; }
.dial { align-self: center; width: 160px; }
.dial .face { fill: #e9dab2; stroke: #c4963f; stroke-width: 5; stroke-linejoin: round; }
.dial .slow { fill: none; stroke: #c8432a; stroke-width: 5; }
.dial line { stroke: var(--soot); }
.dial text { fill: var(--soot); font-size: 9px; text-anchor: middle; }
.dial .needle { fill: var(--soot); transition: rotate 0.6s; }
.dial circle { fill: #c4963f; stroke: var(--soot); }
.controllers { border: 0; border-radius: 0; background: none; }
aside > .controllers { overflow-y: auto; scrollbar-width: thin; scrollbar-color: var(--dull-brass) transparent; }
.controllers table { width: 100%; min-width: 0; table-layout: fixed; font-size: 13px; }
.controllers :is(th, td) { height: 27px; padding: 0; border-color: #6d502466; background: none; white-space: nowrap; }
.controllers th { position: static; }
/* With no blowers, the table's message stands alone, without its icon. */
.controllers .table-message { min-height: 0; padding: 10px 0 0; }
.controllers .table-icon { display: none; }
.controllers strong { color: #cdbb94; font: italic 15px/1.35 var(--font-sans); }
.controllers th:first-child { width: 48px; }
.controllers th:last-child { width: 42px; }
.controllers small { color: #a8966f; font-size: 12px; font-style: italic; }
aside > div.speeds { display: grid; grid-template-columns: repeat(4, 1fr); gap: 6px; margin-top: auto; }
dialog { border: 3px double var(--dull-brass); color: var(--ivory); background: var(--soot); }
.help :is(h2, b) { color: var(--brass); }
.help h2 { outline: none; }
.help p { color: inherit; }
.toasts { --toasts-inset: auto auto 12px 12px; }
.toast { border: 1px solid var(--dull-brass); color: var(--ivory); background: var(--soot); }

/* In a tall, narrow window, the cabinet goes under the map. */
@media (orientation: portrait) {
  main { grid-template: minmax(0, 88vw) minmax(180px, 1fr) / 100%; }
  aside { border-left: 0; border-top: 3px double var(--dull-brass); }
}

/* The cabinet in a short window. Beside the map, and from 640 pixels up, all its buttons stay in
   view. Three things make room for them, and no window meets two rules that disagree. */

/* The dial goes. */
@media (height <= 740px) {
  .dial { display: none; }
}

/* The table gives way, and scrolls. Where the cabinet may have to scroll anyway, it keeps a row. */
@media (orientation: landscape) {
  aside > .controllers { flex-shrink: 1; }
}
@media (orientation: portrait), (height < 640px) {
  aside > .controllers { min-height: 57px; }
}

/* The words close up, since a touch screen's taller buttons would leave the table no rows. */
@media (orientation: landscape) and (640px <= height <= 800px) {
  aside { gap: 6px; padding-block: 8px; }
  aside > label { margin-block: 4px; }
}
@media (orientation: portrait), (height < 640px), (height > 800px) {
  aside { gap: 10px; padding-block: 14px; }
  aside > button.undo { margin-top: -4px; }
}
