@import "stet/look";

@palette { color: #b23c25; gray: warm }

:root {
  --font-heading: "Iowan Old Style", "Palatino Linotype", Palatino, Georgia, "Liberation Serif", serif;
  --paper: #f6efe0;
  --ink: #22303f;
  --water: #1f83b0;
  --sunlight: #e0a020;
  --track: #e2d7c0;
  --margin: 20px;
  --panel-width: 292px;
  background: var(--paper);
}

body { background: var(--paper); color: var(--ink) }
h1, h2, h3 { font-family: var(--font-heading); font-weight: 600; color: var(--ink) }

/* The courtyard is as large as the window allows, with the panel beside it. */
.game {
  display: grid;
  grid-template:
    "stage masthead" auto
    "stage panel" 1fr
    / minmax(0, calc((100dvh - 2 * var(--margin)) * 4 / 3)) var(--panel-width);
  gap: 12px 24px;
  justify-content: center;
  height: 100dvh;
  padding: var(--margin);
  background: var(--paper);
}

.masthead { grid-area: masthead; display: flex; align-items: start; justify-content: space-between }
.masthead h1 { font-size: 1.6rem; font-style: italic; line-height: 1.05; letter-spacing: -0.01em }

.stage {
  grid-area: stage;
  position: relative;
  container-type: inline-size;
  align-self: center;
  border-radius: 10px;
  box-shadow: 0 0 0 1px #22303f30, 0 10px 30px #4a361640;
  user-select: none;
  -webkit-user-select: none;
}

#courtyard { display: block; width: 100%; aspect-ratio: 4 / 3; border-radius: inherit; touch-action: none; cursor: crosshair }

#courtyard:focus-visible { outline: none }

/* A press on these words reaches the courtyard under them. */
.welcome, .prompt { position: absolute; pointer-events: none }
:is(.welcome, .prompt) button { pointer-events: auto }
.welcome {
  top: 50%;
  left: 52.1%;
  display: grid;
  gap: 1.7cqw;
  place-content: center;
  justify-items: center;
  width: 35cqw;
  aspect-ratio: 1;
  padding: 0 3cqw;
  border-radius: 50%;
  background: #f6efe0e6;
  text-align: center;
  translate: -50% -50%;
}
.welcome > * { margin: 0 }
.welcome h2 { font-size: 3.5cqw; font-style: italic; line-height: 1.1 }
.welcome p { font-size: max(1.65cqw, 12px); line-height: 1.35 }

/* No design or bucket reaches into the top 5.3% of a courtyard. A prompt stands on that line, and
   takes any more height that it needs from the margin above. */
.prompt {
  bottom: 94.7%;
  left: 10px;
  display: flex;
  min-height: clamp(23px, 3.9cqw + 7px, 36px);
  border-radius: 8px;
  background: var(--paper);
  box-shadow: inset 0 0 0 1px #22303f50;
  font-size: 0.875rem;
  line-height: 1.2;
}
.prompt > span { align-self: center; padding: 2px 12px }
.prompt button { min-height: 0; padding-block: 0 }

@container (width < 640px) {
  .welcome { padding: 0 }
  .welcome h2 { font-size: 4cqw }
  .welcome p, .welcome svg, .prompt > span:not(:only-child), .prompt .reason { display: none }
  .welcome button { min-height: 32px }
  :is(.welcome, .prompt) button { padding-inline: 8px; font-size: 0.8rem }
}

/* The padding leaves room for focus rings inside the part that scrolls. */
.panel {
  grid-area: panel;
  display: flex;
  flex-direction: column;
  gap: 12px;
  min-height: 0;
  margin: -4px;
  padding: 4px;
  overflow-y: auto;
}

.place { padding-top: 12px; border-top: 1px solid var(--track) }
.place h2 { font-size: 1.3rem; overflow-wrap: anywhere }
.place small { font: 500 0.8rem var(--font-sans); color: var(--primary-text) }
.place p { min-height: 3lh; font-size: 0.875rem; line-height: 1.4; color: var(--ink) }

.panel > .notice { order: -3 }
.notice { margin: 0; font-size: 0.875rem; font-weight: 600; line-height: 1.3; color: var(--primary-text) }

.bar { position: relative; height: 6px; border-radius: 5px; background: var(--track) }
.level { height: 100%; border-radius: inherit; background: var(--ink) }

.score { font-variant-numeric: tabular-nums }
.total { color: var(--muted-foreground) }
.total strong { font: 600 2.4rem / 1 var(--font-heading); color: var(--ink) }
.sum { font-size: 0.8rem; color: var(--muted-foreground) }
.starred { height: 10px; margin: 10px 0 }
.goal { position: absolute; top: 50%; display: flex; translate: -50% -50% }
.goal svg { width: 22px; height: 22px; fill: var(--paper); stroke: #a3957a; stroke-width: 1.5 }
.earned svg { fill: #f2b632; stroke: #8a5f08 }

.conditions { display: grid; gap: 12px; font-size: 0.875rem; font-variant-numeric: tabular-nums }
.conditions > div { display: grid; grid-template-columns: auto 1fr; gap: 4px }
.conditions dt { display: flex; gap: 6px; align-items: center; font-weight: 600; color: var(--ink) }
.conditions dd { margin: 0; text-align: end }
.conditions .bar { grid-column: span 2 }
.water .level { background: var(--water) }
.sun .level { background: var(--sunlight) }
.low dd { font-weight: 600; color: var(--primary-text) }
.low .level { background: var(--primary) }

.actions { display: grid; grid-template-columns: 1fr 1fr; gap: 8px }
.actions button:not(.primary), .chalk-your-own, .choices button:not(.primary, .ghost) { background: #ebe1cb }
.actions button:not(.primary):hover, .chalk-your-own:hover, .choices button:not(.primary):hover { background: var(--track) }
.shutter, .whole-row { grid-column: span 2; min-height: 48px; font-size: 1rem }

/* The shortfall keeps its line when it has nothing to say, so that nothing moves during a stroke. */
.shortfall { min-height: 1lh; font-size: 0.875rem; color: var(--primary-text) }
.name { display: flex; gap: 10px; align-items: center; font-size: 0.875rem; font-weight: 600 }
.name input { flex: 1; min-width: 0; font-size: 1rem; font-weight: 400 }
.chalk-your-own { flex: none; margin-top: -2px }

.stars { display: inline-flex; gap: 0.1em }
.stars span { display: flex }
.stars svg { width: 1em; height: 1em; stroke-width: 1.5 }
.stars :not(.earned) > svg { stroke: #a3957a }

.picker { display: grid; grid-template-columns: repeat(4, 1fr); gap: 8px; margin-top: auto }
.picker button {
  display: grid;
  justify-items: center;
  gap: 2px;
  padding: 8px 6px 6px;
  border-radius: 8px;
  background: #ebe1cb;
  color: var(--ink);
}
.picker button:hover { background: var(--track) }
.picker button[aria-pressed="true"] { background: var(--ink); color: var(--paper) }
.picker .stars { font-size: 0.75rem }
.tools button[aria-pressed]:not(:hover) { background: none; color: inherit }
.tools { display: flex; justify-content: space-between; margin-top: -6px }
.sketch { width: 100%; max-width: 56px; height: auto; fill: none; stroke: currentColor; stroke-linecap: round; stroke-linejoin: round }

/* In an upright window, the panel goes under the courtyard. */
@media (max-aspect-ratio: 1 / 1) {
  :root { --margin: 12px }
  .game { grid-template: "masthead" "stage" "panel" 1fr / minmax(0, 1fr); height: auto; min-height: 100dvh }
  .masthead { align-items: center }
  .masthead h1 { font-size: 1.2rem }
  .panel { overflow: visible }
  .place p { min-height: 2lh }
}

/* On a phone, either way up, the shutter comes first so that it's in reach without scrolling. */
@media (max-aspect-ratio: 1 / 1), (max-height: 520px) {
  .actions { order: -2 }
  .score, .supply, .name { order: -1 }
  .total strong { font-size: 1.8rem }
}

@media (max-height: 520px) {
  :root { --margin: 8px; --panel-width: 256px }
  .masthead h1 { font-size: 1.15rem }
}

/* A laptop's window is often a little too short for the panel at its full size. */
@media (min-aspect-ratio: 1 / 1) and (max-height: 740px) {
  .game { gap: 4px 16px }
  .panel { gap: 10px }
  .place { padding-top: 6px }
  .place p { min-height: 2lh }
  .shutter, .whole-row { min-height: 40px }
  .picker .sketch { max-width: 32px }
}

dialog { background: var(--paper); color: var(--ink) }
dialog::backdrop { background: #182230b0 }

/* A photograph arrives with a flash, and then develops. */
dialog.developed {
  display: grid;
  grid-template-columns: minmax(0, calc((100dvh - 190px) * 4 / 3)) 260px;
  gap: 32px;
  align-items: center;
  width: fit-content;
  max-width: min(1120px, 100vw - 24px);
  max-height: calc(100dvh - 16px);
  padding: 28px 32px;
}
dialog.developed > * { margin: 0 }
.print { padding: 2.5% 2.5% 0; background: #fffdf7; box-shadow: 0 4px 18px #4a361645; rotate: -1.2deg }
.print canvas { display: block; width: 100%; aspect-ratio: 4 / 3 }
.print figcaption { margin: 0; padding: 0.6em 0.2em; font: italic 1.15rem var(--font-heading); color: var(--ink); overflow-wrap: anywhere }

/* Neither a long name nor a long column beside it pushes the picture or the score out of view. */
.print figcaption bdi { display: -webkit-box; -webkit-box-orient: vertical; -webkit-line-clamp: 2; overflow: hidden }
.developed .print { position: sticky; inset-block: 0 }

@media (prefers-reduced-motion: no-preference) {
  dialog.developed::backdrop { animation: flash 0.5s ease-out }
  .developed .print { animation: develop 1.2s ease-out }
}
@keyframes flash { from { background: #fffdf7 } }
@keyframes develop { from { filter: sepia(1) contrast(0.3) brightness(1.6); rotate: 2deg } }

.result { display: grid; gap: 12px }
.result .stars { font-size: 2.2rem }
.result > * { margin: 0 }
.result h2 { font-size: 1.45rem; line-height: 1.15 }
.next-star { font-size: 0.875rem }
.choices { display: flex; flex-wrap: wrap; gap: 8px; margin-top: 6px }
.choices button { flex: 1 1 40% }
.choices :is(.primary, .ghost, button:first-child) { flex-basis: 100% }

.choices.own button:not(.ghost) { flex-basis: 100% }
.choices.own .ghost { flex-basis: 40%; padding-inline: 4px }

.reckoning { display: grid; gap: 4px; font-variant-numeric: tabular-nums }
.reckoning div { display: flex; justify-content: space-between; align-items: baseline }
.reckoning :is(dt, dd) { margin: 0; font-size: 0.95rem; color: inherit }
.reckoning .final { padding-top: 6px; border-top: 1px solid var(--ink) }
.reckoning .final dd { font: 600 2rem / 1 var(--font-heading) }
.reckoning .missed { color: var(--muted-foreground) }
.marked :not(.final) > dt::before {
  content: "";
  display: inline-block;
  width: 0.8em;
  height: 0.8em;
  margin-inline-end: 0.5em;
  background: var(--swatch);
  outline: 1px solid #22303f60;
}
.hits { --swatch: rgb(31 110 160) }
.spills { --swatch: rgb(224 70 36) }
.missed { --swatch: white }

@media (max-height: 520px) {
  dialog.developed { grid-template-columns: minmax(0, 98dvh) 280px; gap: 20px; padding: 14px 20px }
}

/* With no room beside it, the picture goes above the score, and leaves it 300px of the height. */
@media (max-aspect-ratio: 1 / 1), (max-width: 640px) and (min-height: 480px) {
  dialog.developed { grid-template-columns: minmax(0, 1fr); gap: 18px; width: 100%; padding: 18px }
  .developed .print {
    position: static;
    justify-self: center;
    width: clamp(200px, (100dvh - 300px) * 4 / 3, 100%);
    padding: min(2.5%, 1.5dvh) min(2.5%, 1.5dvh) 0;
  }

  /* A failed save also brings a message along the window's bottom edge. */
  .developed:has(.notice) .print { width: clamp(190px, (100dvh - 350px) * 4 / 3, 100%) }
}

@media (max-aspect-ratio: 1 / 1), (max-width: 640px), (max-height: 520px) {
  .print figcaption { font-size: 1rem }
  .result { gap: 6px }
  .result .stars, .reckoning .final dd { font-size: 1.5rem }
  .result h2 { font-size: 1.2rem }
  .reckoning { gap: 0 }
}

dialog.album { width: min(1160px, 100vw - 24px); max-width: none; padding: 24px 28px 32px }
dialog > header { display: flex; flex-wrap: nowrap; justify-content: space-between; align-items: start }
dialog > header h2 { font-size: 1.6rem }
.damaged { font-weight: 600; color: var(--primary-text) }
.album ul {
  display: grid;
  grid-template-columns: repeat(auto-fill, minmax(220px, 1fr));
  gap: 24px;
  padding: 0;
  list-style: none;
}
.album li { margin: 0; padding: 8px 8px 0 }
.album li:nth-child(3n + 2) { rotate: 1deg }
.album li:nth-child(3n) { rotate: -0.3deg }
.album li > button { display: block; width: 100%; padding: 0 }
.blank { display: grid; place-items: center; aspect-ratio: 4 / 3; background: #f0e8d6; color: #d6c9ac }
.blank .sketch { max-width: 60% }
.caption { display: flex; gap: 8px; align-items: center; height: 42px; font-size: 0.875rem }
.caption .title { margin-inline: 4px auto; font: italic 1.05rem var(--font-heading) }

.my-designs { margin-top: 32px; outline: none }
.my-designs, .page-buttons { scroll-margin-block: 8px }
.my-designs h3 { margin-bottom: 16px; font-size: 1.3rem }
.my-designs .blank .sketch { max-width: 90% }
.my-designs .caption { height: auto; min-height: 42px; padding-block: 4px }
.my-designs .title { overflow-wrap: anywhere }
.page-buttons { display: flex; flex-wrap: wrap; gap: 4px; padding-bottom: 8px }
.page-buttons button { flex: 1 1 40% }
.shown-link { order: 1; flex-basis: 100%; min-width: 0; font-size: 0.8rem }

/* At the bottom of a phone's screen, a toast would cover the buttons. */
.toasts { --toasts-inset: 8px auto auto 8px }
dialog.confirm { overflow-wrap: anywhere }

dialog.help { width: min(640px, 100vw - 24px); max-width: none; padding: 24px 28px }
.lessons { display: grid; gap: 12px; padding: 0; list-style: none }
.lessons li { display: flex; gap: 14px; margin: 0 }
.lessons svg { flex: none; width: 22px; height: 22px; color: var(--primary-text) }
.keys { display: grid; grid-template-columns: 1fr 1fr; gap: 32px; align-items: start; padding-top: 14px; border-top: 1px solid var(--track); font-size: 0.875rem }
.shutter kbd { border: 0; background: #ffffff30; color: inherit; box-shadow: none }

/* A phone has no keys to explain. */
@media (hover: none), (max-width: 560px) {
  .keys, .shutter kbd { display: none }
}
