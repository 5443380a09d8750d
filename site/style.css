@import "stet/look";
@palette { color: #f2c45a; gray: cool }

:root {
  color-scheme: dark;
  --font-size: 15px;
  --font-heading: "Iowan Old Style", "Palatino Linotype", Palatino, Georgia, serif;
  --ink: #e9eef7;
  --faint: #9fb0c8;
  --glass: rgb(7 13 28 / 0.78);
}

html, body { margin: 0; height: 100%; overflow: hidden; background: #040a1a; }
main { color: var(--ink); }
canvas { position: fixed; inset: 0; width: 100%; height: 100%; touch-action: none; cursor: crosshair; }

/* A phone would take a held finger for the start of a selection. */
canvas { -webkit-user-select: none; user-select: none; -webkit-touch-callout: none; }

/* The crosshair shows that the chart has the focus. */
canvas:focus-visible { outline: none; }

.panel {
  background: var(--glass);
  border: 1px solid rgb(160 190 240 / 0.16);
  border-radius: 14px;
}

.no-gpu { position: fixed; inset: 45% 1rem auto; text-align: center; }

/* The words and the tools leave the room that stage.stet's margins count on. */

main > footer {
  position: fixed;
  inset: auto 8px 12px;
  display: grid;
  justify-items: center;
  gap: 6px;
  pointer-events: none;
}

.hint { margin: 0; color: var(--faint); font-size: 0.9rem; text-align: center; text-shadow: 0 1px 6px #000; }
.hint b { color: var(--ink); font-weight: 600; }

/* Notices have two lines, which is as much room as the hint leaves. A longer list scrolls. */
.notices { display: flex; flex-wrap: wrap; justify-content: center; gap: 0 22px; max-height: 32px; overflow-y: auto; scrollbar-width: thin; font-size: 0.87rem; line-height: 16px; text-align: center; text-shadow: 0 1px 6px #000; pointer-events: auto; }
.notices div { display: contents; }
.notices p { margin: 0; }
.announcement { color: #ffe2a0; }
.rushed, .refusal { color: #ff9db4; }
.notices:not(:has(p)) { position: absolute; }
footer:has(.notices p) .hint { display: none; }

.timeline {
  display: flex;
  align-items: center;
  gap: 2px;
  box-sizing: border-box;
  width: min(100%, 766px);
  height: 40px;
  padding: 0 4px;
  pointer-events: auto;
}

.timeline.past { border-color: #f2c45a; }
.timeline button { display: grid; place-items: center; flex: none; width: 36px; height: 34px; border-radius: 9px; color: var(--ink); font-size: 0.85rem; }
.timeline button:hover { background: rgb(255 255 255 / 0.06); }
.timeline button[aria-disabled="true"] { background: none; opacity: 0.4; }
.timeline .now { width: 46px; }
.timeline.past .now { height: 28px; background: #f2c45a; color: #0b1428; font-weight: 600; }

.track { container-type: inline-size; position: relative; flex: 1; align-self: stretch; margin: 0 4px; }
.times { display: flex; justify-content: space-between; padding: 2px 2px 0; color: var(--faint); font-size: 0.72rem; line-height: 15px; font-variant-numeric: tabular-nums; white-space: nowrap; }
.times b { margin: 0 8px; color: #ffe2a0; font-size: 0.9rem; font-weight: 600; }

/* A short track gives its room to how far back it is. */
@container (max-width: 330px) {
  .past .times { justify-content: center; }
  .past .times > time { display: none; }
  .times b { margin: 0 4px; font-size: 0.82rem; }
}

@container (max-width: 205px) { .past .times time { display: none; } }

/* The slider fills the track, so that a finger can't miss it. The marks keep half a thumb from each end, as its middle does. */
.track input { appearance: none; position: absolute; inset: 0; box-sizing: border-box; width: 100%; height: 100%; min-height: 0; margin: 0; padding: 16px 0 0; background: none; cursor: ew-resize; touch-action: none; }
.track input::-webkit-slider-runnable-track { height: 4px; border-radius: 2px; background: rgb(160 190 240 / 0.3); }
.track input::-moz-range-track { height: 4px; border-radius: 2px; background: rgb(160 190 240 / 0.3); }
.track input::-webkit-slider-thumb { appearance: none; box-sizing: border-box; width: 14px; height: 14px; margin-top: -5px; border: 2px solid #ffe2a0; border-radius: 50%; background: rgb(242 196 90 / 0.35); box-shadow: none; }
.track input::-moz-range-thumb { box-sizing: border-box; width: 14px; height: 14px; border: 2px solid #ffe2a0; border-radius: 50%; background: rgb(242 196 90 / 0.35); }
.track svg { position: absolute; left: 7px; bottom: 3px; width: calc(100% - 14px); height: 16px; overflow: visible; }
.mark { stroke: #8fd9b6; stroke-width: 2; vector-effect: non-scaling-stroke; }
.mark.begins-trouble { stroke: #ff8f80; }

.tools { display: flex; gap: 2px; padding: 5px; pointer-events: auto; }

.tools button {
  display: grid;
  justify-items: center;
  gap: 3px;
  min-width: 58px;
  padding: 7px 6px 5px;
  border-radius: 10px;
  font-size: 0.76rem;
  white-space: nowrap;
}

.tools svg { width: 21px; height: 21px; }
.tools span { color: var(--faint); }
.tools button:hover { background: rgb(255 255 255 / 0.06); }
.tools [aria-pressed="true"] { background: color-mix(in srgb, currentColor 18%, transparent); box-shadow: inset 0 0 0 1px; }
.tools [aria-pressed="true"] span { color: var(--ink); }

main > header {
  position: fixed;
  inset: 14px 20px auto;
  display: flex;
  justify-content: space-between;
  align-items: start;
  gap: 24px;
  pointer-events: none;
}

main > header :is(button, dialog) { pointer-events: auto; }
h1 { margin: 0; font-size: 1.45rem; font-weight: 500; font-style: italic; color: #ffe2a0; }
.instruments { display: flex; align-items: start; gap: 20px; }

.controls { display: flex; padding: 4px; gap: 1px; }
.controls button { display: grid; place-items: center; width: 32px; height: 32px; border-radius: 9px; color: var(--faint); font-size: 0.85rem; }
.controls button:hover { background: rgb(255 255 255 / 0.06); color: var(--ink); }
.controls [aria-pressed="true"] { background: rgb(255 255 255 / 0.12); color: var(--ink); }

.account { display: flex; gap: 22px; margin: 0; font-variant-numeric: tabular-nums; }
.account div { position: relative; display: flex; flex-direction: column-reverse; text-align: center; }
.account div + div::before { content: "+"; position: absolute; left: -16px; top: 2px; color: var(--faint); }
.account div.delivered::before { content: "="; }
.account dt { color: var(--faint); font-size: 0.72rem; font-weight: 400; }
.account dd { margin: 0; min-width: 3ch; font-size: 1.15rem; line-height: 1.3; font-weight: 600; }
.traveling dd { color: #ffc661; }
.dropped dd, .pile b { color: #ff8d66; }

.labels span { position: fixed; translate: -50% -50%; white-space: nowrap; pointer-events: none; color: var(--faint); }
.island { font: italic 0.95rem var(--font-heading); letter-spacing: 0.06em; opacity: 0.75; }
.crosshair svg { display: block; width: 36px; height: 36px; color: #fff; stroke-width: 1.3; filter: drop-shadow(0 0 2px #000); }
.ring { box-sizing: border-box; aspect-ratio: 1; border: 2px dashed #fff; border-radius: 50%; filter: drop-shadow(0 0 2px #000); }
.pile { font-size: 0.85rem; }
.pile b { font-size: 1.15rem; font-variant-numeric: tabular-nums; }

.story { max-width: 44rem; text-shadow: 0 1px 8px #000; }
.story p { margin: 3px 0 0; line-height: 1.4; }
.summary { color: #8fd9b6; font-size: 0.92rem; font-variant-numeric: tabular-nums; }
.summary.troubled { color: #ff9db4; }

dialog { --background: #0b1428; --card: #0b1428; --popover: #0b1428; background: #0b1428; color: var(--ink); border: 1px solid rgb(160 190 240 / 0.2); }
dialog h2 { font-weight: 500; font-style: italic; font-size: 1.4rem; color: #ffe2a0; }

/* The heading takes the focus, since a control farther down would scroll the dialog to itself. */
dialog h2:focus-visible { outline: none; }

dialog.logbook { width: min(64rem, 94vw); max-width: none; }
.logbook td, .logbook th, .logbook th * { white-space: normal; }
.logbook th button { padding-block: 4px; line-height: 1.15; text-align: inherit; }

/* At this width the table's rows become cards, which have a heading for every cell but the first. */
@media (max-width: 48rem) {
  .logbook td.cause::before { content: "What happened"; display: block; color: var(--faint); font-size: 0.87rem; font-weight: 400; }
}

dialog.help { width: min(42rem, 94vw); max-width: none; }
.help dl.shortcuts { columns: 3; gap: 0 24px; margin-top: 14px; font-size: 0.85rem; }

.title { display: flex; flex-wrap: wrap; align-items: center; gap: 2px 8px; }
.title h1 { margin-right: 8px; }
.title span, .title button { font-size: 0.8rem; color: var(--faint); }
.title button { width: auto; padding: 2px 10px; border: 1px solid rgb(160 190 240 / 0.3); border-radius: 99px; color: var(--ink); }
.title button:hover { background: rgb(255 255 255 / 0.1); }
.caption { font-size: 1.05rem; }

/* The card and the names have to fit the sizes that neighborhood.stet counts on. */

.inspector {
  width: max-content;
  padding: 9px 13px;
  border-radius: 10px;
  border: 1px solid rgb(160 190 240 / 0.25);
  background: rgb(7 13 28 / 0.92);
  color: var(--ink);
  font-size: 0.86rem;
  pointer-events: none;
}

.inspector h2 { margin: 0; font-size: 1.1rem; font-style: italic; font-weight: 500; color: #ffe2a0; }
.inspector p { margin: 0; }
.inspector .truth { color: #ff9db4; }
.inspector ul { margin: 5px 0 0; padding: 0; list-style: none; color: var(--faint); }
.inspector li { margin: 0; padding-left: 8px; border-left: 2px solid rgb(160 190 240 / 0.2); }
.inspector .believed { border-color: #6fe9ff; color: #6fe9ff; }

.labels .neighbor { padding: 0 5px; border-radius: 6px; background: rgb(7 13 28 / 0.92); color: var(--ink); font-size: 13px; line-height: 18px; }
.labels .relied-on { color: #6fe9ff; }
.inspected { box-sizing: border-box; aspect-ratio: 1; border: 2px solid #ffe2a0; border-radius: 50%; filter: drop-shadow(0 0 2px #000); }
#neighborhood { position: fixed; pointer-events: none; }

/* A fingertip hides the mark, so it has a second circle that shows round one. */
@media (pointer: coarse) { .inspected { outline: 1px solid rgb(255 226 160 / 0.7); outline-offset: 22px; } }

.graph {
  position: fixed;
  left: 20px;
  bottom: 146px;
  display: grid;
  grid-template: auto clamp(60px, 13vh, 130px) / auto minmax(0, 1fr);
  gap: 4px 6px;
  width: clamp(200px, 20vw, 340px);
  margin: 0;
  padding: 8px 12px 10px;
  color: var(--faint);
  font-size: 0.72rem;
  pointer-events: none;
}

.graph figcaption { grid-column: 1 / -1; margin: 0; font-size: inherit; color: inherit; }
.graph .axis { display: grid; align-content: space-between; line-height: 0.6; text-align: center; }
.graph svg { width: 100%; height: 100%; }
.graph .key { fill: url(#levels); }
.staircase { fill: none; stroke: url(#levels); stroke-width: 1.4; vector-effect: non-scaling-stroke; opacity: 0.8; }
.loop-times { stroke: rgb(255 61 139 / 0.16); stroke-width: 17; }

@media (min-width: 1400px) { .graph { bottom: 12px; } }

/* A narrow window has icons for its tools, and no room for the graph. */
@media (max-width: 1000px), (max-height: 519px), (orientation: portrait) {
  .graph { display: none; }
  main > header { inset: 8px 12px auto; gap: 12px; }
  h1 { font-size: 1.15rem; }
  .caption { font-size: 0.88rem; }
  .summary, .hint { font-size: 0.8rem; }
  .instruments { flex-direction: column-reverse; align-items: end; gap: 6px; }
  .account dd { font-size: 0.95rem; }
}

@media (max-width: 820px), (max-height: 519px) {
  main > footer { inset: auto 4px 6px; gap: 3px; }
  .tools { gap: 0; padding: 3px; }
  .tools button { min-width: 0; width: min(8.5vw, 44px); padding: 9px 0; }
  .tools span { display: none; }
}

/* A tall window has its instruments at the bottom, above the tools. */
@media (orientation: portrait) {
  .instruments { position: fixed; inset: auto 6px 139px; flex-direction: row; justify-content: center; align-items: center; gap: 10px; }
  .controls button { width: 25px; }
}

/* The account shares its row with the controls in a tall window, and with the timeline in a low one. */
@media (orientation: portrait), (max-height: 519px) {
  .account { gap: 13px; }
  .account dt { font-size: 0.62rem; }
  .account div + div::before { left: -10px; top: 0; }
}

@media (orientation: portrait) and (min-width: 821px) {
  .instruments { bottom: 158px; }
}

/* A phone has no room beside the controls for an account that has run into thousands. */
@media (orientation: portrait) and (max-width: 480px) {
  .instruments { flex-direction: column; gap: 4px; }
}

/* A low window keeps the words in a column beside the chart. */
@media (orientation: landscape) and (max-height: 519px) {
  main > header { inset: 8px auto 56px 10px; flex-direction: column; width: 240px; }
  .instruments { align-items: start; }
  .hint { display: none; }
  .timeline, .notices { justify-self: end; width: calc(100% - 256px); }
  .notices { justify-content: start; max-height: 28px; font-size: 0.76rem; line-height: 14px; }
  .island { display: none; }
}

@media (max-width: 480px) {
  h1 { font-size: 1.02rem; }
  .title { gap: 2px 5px; }
  .title h1 { margin-right: 0; }
  .title span, .title button { font-size: 0.72rem; }
  .title button { padding: 2px 7px; }
  .account dd { font-size: 0.85rem; }
  .controls .slow { display: none; }
  .notices { max-height: 40px; }
}
