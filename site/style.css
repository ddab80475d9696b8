@import "stet/look";

@palette { color: #c9331f; gray: warm }

:root {
  --font-heading: Georgia, "Liberation Serif", serif;
  --radius: 10px;
  --paper: light-dark(#fbf3e2, #221a15);
  --slate: #2b3530;
  --chalk: #f6f1e1;
  --wood: #7c4f28;
}

html, body { background: var(--paper) }

/* The page is only as wide as lets the whole picture fit in the window's height. app.stet sets
   --picture-ratio, which is the picture's width over its height. */
main {
  --controls-width: 19rem;
  --row-gap: 0.75rem;
  --column-gap: 1.25rem;
  --side-padding: 1rem;
  --beside-picture: calc(var(--controls-width) + var(--column-gap) + 2 * var(--side-padding));

  /* The heading, the grocer's remark and the row of twelve take 11.5rem with their gaps. The other
     2rem is to spare, for a long remark or a touch screen's taller buttons. */
  --above-and-below-picture: 13.5rem;

  display: grid;
  grid-template-columns: minmax(0, 1fr) var(--controls-width);
  align-items: start;
  gap: var(--row-gap) var(--column-gap);
  max-width: max(56rem, (100dvh - var(--above-and-below-picture)) * var(--picture-ratio) + var(--beside-picture));
  margin-inline: auto;
  padding: var(--row-gap) var(--side-padding);
}

main > header { grid-column: 1 / -1; display: flex; align-items: center; gap: 0.25rem }
h1 { margin: 0 auto 0 0; color: var(--primary-text); font-size: 1.75rem }
aside, .play, .throwing { display: grid; gap: 0.75rem }

.play, .picture { position: relative }
.play { container-type: inline-size }
.play .alert { margin: 0 }

canvas {
  display: block;
  width: 100%;
  aspect-ratio: var(--picture-ratio);
  touch-action: none;
  user-select: none;
  cursor: grab;
  border-radius: 14px;
  box-shadow: 0 2px 10px #4a2a1040;
}

canvas.held { cursor: grabbing }

.tag, .prompt {
  --fill: var(--slate);
  --tail: 50%;
  position: absolute;
  display: grid;
  padding: 0.3rem 0.6rem;
  translate: calc(-1 * var(--tail)) calc(-100% - 0.15rem);
  border-radius: 8px;
  background: var(--fill);
  color: var(--chalk);
  font-size: 0.8rem;
  line-height: 1.3;
  white-space: nowrap;
  pointer-events: none;
}

.tag::after, .prompt::after {
  content: "";
  position: absolute;
  top: calc(100% - 1px);
  left: calc(var(--tail) - 0.4rem);
  border: 0.4rem solid transparent;
  border-top-color: var(--fill);
}

.prompt { --fill: #34508c; --tail: 22%; font-weight: bold; text-align: center }

.caption {
  position: absolute;
  top: 13%;
  left: 2%;
  padding: 0.2rem 0.8rem;
  border-radius: 1rem;
  background: var(--slate);
  color: var(--chalk);
  font-weight: bold;
  pointer-events: none;
}

.help { width: 46rem }
.help li { margin-block: 0.4rem }
.help h2 { outline: none }
.renaming { width: 26rem }
.sharing { width: 36rem }
.sharing h2 { overflow-wrap: anywhere }
.sharing textarea { width: 100%; word-break: break-all }
.toasts { --toasts-inset: 0.5rem 0.5rem auto auto }  /* At the bottom, one would cover Throw on a phone. */
.roll-call { width: 58rem; max-width: calc(100vw - 1rem) }

/* The grocer's speech bubble, whose tail points up at him. */
.remark {
  position: relative;
  display: grid;
  align-items: center;
  min-height: 3.75rem;
  padding: 0.4rem 1.1rem;
  border-radius: 14px;
  background: var(--card);
  filter: drop-shadow(0 1px 2px #4a2a1050);
  font: italic 1.1rem / 1.3 var(--font-heading);
}

.remark::before {
  content: "";
  position: absolute;
  right: 10%;
  bottom: calc(100% - 1px);
  border: 0.7rem solid transparent;
  border-bottom-color: var(--card);
}

.chalkboard {
  padding: 0.75rem 1rem;
  border: 6px solid var(--wood);
  border-radius: 12px;
  background: var(--slate);
  color: var(--chalk);

  h2 { margin-bottom: 0.5rem; font: bold 1.25rem var(--font-heading); overflow-wrap: anywhere }
  dl { display: grid; grid-template-columns: 1fr 1fr; gap: 0.4rem 1rem }
  dt, dd { margin: 0; color: #cfd6c8; font-size: 0.85rem }
  b { color: var(--chalk); font: bold 1.6rem / 1.1 var(--font-heading); font-variant-numeric: lining-nums }
}

.fruit-choices button, .round-buttons > button, .stepper button, .levels button { background: var(--card); box-shadow: 0 1px 2px #4a2a1040 }
.fruit-choices button[aria-pressed="true"], .levels button[aria-current="true"] { box-shadow: 0 0 0 2px var(--primary) }

/* The sizes in the basket, and the kinds of fruit for the draft. */
.fruit-choices {
  display: grid;
  grid-template-columns: repeat(3, 1fr);
  gap: 0.4rem;

  button { display: grid; justify-items: center; gap: 0; height: auto; padding: 0.4rem 0.2rem }
  b { font-size: 0.85rem }
  small { color: var(--muted-foreground); font-size: 0.75rem }
}

.fruit-icon {
  width: var(--swatch, 2.6rem);
  height: var(--swatch, 2.6rem);
  border-radius: 50%;
  background:
    radial-gradient(ellipse 26% 13% at 50% 11%, #3f9638 95%, transparent),
    radial-gradient(circle at 33% 32%, #ffffff70, transparent 45%, #00000028),
    var(--skin);
}

.small-fruit { --skin: #f56a2f; scale: 0.68 }
.medium-fruit { --skin: #f25626; scale: 0.82 }
.large-fruit { --skin: #ee401f; scale: 0.96 }

.dial { display: grid; font-size: 0.9rem; grid-template-columns: 4rem 1fr 1.9rem; align-items: center; gap: 0.5rem }
.dial input { min-width: 0 }
.dial .number { text-align: end }

/* A round and the draft each end in a main button, with room above it for two lines of advice. */
.advice { display: grid; place-items: center; min-height: 2.6em; font-size: 0.9rem; line-height: 1.3; text-align: center }
.advice.danger { font-weight: bold }
.main-button { height: 2.9rem; font-size: 1.1rem }

.round-buttons { display: grid; grid-template-columns: 1fr 1fr; gap: 0.4rem }
.round-buttons > button:nth-of-type(odd):last-of-type { grid-column: 1 / -1 }

.draft { overflow: clip; border-radius: 14px; box-shadow: 0 2px 10px #4a2a1040 }
.draft canvas { cursor: auto; touch-action: auto }
.places { position: relative }

.places button {
  position: absolute;
  min-width: 0;
  min-height: 0;
  translate: -50% -50%;
  border-radius: 35%;
  cursor: pointer;
  touch-action: manipulation;
}

@media (hover: hover) {
  .places button:hover { background: #ffffff50 }
}

.places button:focus-visible { outline: 3px solid #fff; box-shadow: 0 0 0 5px #34508c }

.fillings { --swatch: 2rem }
.firm-fruit { --skin: hsl(18 92% 58%) }
.ordinary-fruit { --skin: hsl(3 83% 47%) }
.soft-fruit { --skin: hsl(350 75% 37%) }
.very_soft-fruit { --skin: hsl(342 70% 32%) }
.bruised-fruit { --skin: hsl(20 30% 45%) }
.fruit-icon.gap-fruit { border: 2px dashed #e9f7d0; background: #3c7a42 }

.steppers { display: grid; gap: 0.3rem }
.stepper { display: grid; grid-template-columns: 1fr auto 1.5rem auto; align-items: center; gap: 0.4rem }
.stepper b { text-align: center }

.result {
  display: grid;
  justify-items: center;
  gap: 0.5rem;
  padding: 1rem;
  border-radius: 14px;
  background: var(--card);
  box-shadow: 0 6px 24px #4a2a1060;
  text-align: center;
  animation: arrive 0.35s ease-out;

  h2, p { margin: 0 }
  h2 { font: bold 1.4rem var(--font-heading) }
  .stars { font-size: 2.5rem }
}

/* Where a third of the picture is wide enough, the card covers the band, which has done its work.
   No tomato comes to rest in that third. Otherwise the card goes under the picture. */
@container (min-width: 42rem) {
  .result { position: absolute; grid-row: 1 / 2; top: 16%; left: 2.5%; width: 31% }
}

@keyframes arrive { from { opacity: 0; scale: 0.85 } }

.stars { color: light-dark(#968a75, #8c7d6e); line-height: 1; white-space: nowrap }
.stars .earned { color: #eda100 }

.levels {
  grid-column: 1 / -1;
  display: grid;
  grid-template-columns: repeat(12, 1fr);
  gap: 0.4rem;

  button { display: grid; justify-items: center; gap: 0; height: auto; padding: 0.3rem 0 }
}

.shelf {
  grid-column: 1 / -1;

  h2 { margin-block: 0.25rem 0.5rem; font: bold 1.25rem var(--font-heading) }
  ul { display: grid; gap: 0.4rem; margin: 0; padding: 0; list-style: none }
  li { display: flex; flex-wrap: wrap; align-items: center; margin: 0; padding: 0.2rem; border-radius: var(--radius) }
  li { background: var(--card); box-shadow: 0 1px 2px #4a2a1040 }
  li:has([aria-current="true"]) { box-shadow: 0 0 0 2px var(--primary) }
  .open { flex: 1 1 20rem; justify-content: start; height: auto; text-align: start; white-space: normal }
  b { min-width: 0; overflow-wrap: anywhere }
}

@media (prefers-reduced-motion: reduce) {
  .result { animation: none }
}

/* The look leaves whatever is picked or open in its own colors, so those have to be the system's. */
@media (forced-colors: active) {
  :is(.fruit-choices, .levels, .shelf) button:is([aria-pressed="true"], [aria-current="true"]) {
    background: Highlight;
    color: HighlightText;
    box-shadow: none;

    * { color: inherit }
  }

  button:disabled { opacity: 1 }
  .fruit-icon { forced-color-adjust: none }
  .tag::after, .prompt::after, .remark::before { content: none }  /* A tail would be a square. */
}

@media (max-width: 50rem) {
  .result { position: static; grid-row: auto; width: auto }
  .levels { grid-template-columns: repeat(6, 1fr) }
  main { grid-template-columns: minmax(0, 1fr); padding: 0.5rem }
  h1 { font-size: 1.25rem }
  .remark { min-height: 4.6rem; font-size: 1rem }
  .throwing { order: -1 }
  .shelf .open { flex-basis: 100% }
}

/* A phone shows only the pyramid's part of the stall, so that each place is big enough to touch. */
@media (max-width: 32rem) {
  /* Each of these is a share of the frame's width. The zoom keeps the places of six rows over 40
     pixels on a phone that's 390 wide. The crops leave that pyramid in the middle, and take off
     the band on its left, the awning above it and the counter's front below. */
  .places {
    --zoom: 190%;
    --crop-left: 62%;
    --crop-top: 16%;
    --crop-bottom: 12%;
    width: var(--zoom);
    margin: calc(-1 * var(--crop-top)) 0 calc(-1 * var(--crop-bottom)) calc(-1 * var(--crop-left));
  }

  .shelf li > button:not(.open) { flex-basis: 50%; justify-content: start }
}

/* A swipe on the picture is a pull. So on a sideways screen the picture is kept short enough to fit
   under the heading, and there's always a column beside it by which the page scrolls. */
main {
  --heading-height: 2.75rem;  /* That of its buttons on a touch screen. */
  --above-picture: calc(var(--heading-height) + 2 * var(--row-gap));
  --below-picture: 0rem;
  --sideways-picture-width: calc((100svh - var(--above-picture) - var(--below-picture)) * var(--picture-ratio));
}

@media (width > 50rem) and (height <= 26rem) {
  main {
    --below-picture: 0.25rem;
    grid-template-columns: minmax(0, var(--sideways-picture-width)) minmax(var(--controls-width), 1fr);
  }
}

/* On a narrow one, that column has no sliders, since a swipe that starts on one moves it. */
@media (orientation: landscape) and (30rem <= width <= 50rem) {
  main {
    --row-gap: 0.5rem;
    --column-gap: 0.5rem;
    grid-template-columns: minmax(0, var(--sideways-picture-width)) minmax(6rem, 1fr);
    grid-template-rows: auto auto 1fr;
  }

  .play { grid-area: 2 / 1 / 4 }
  aside:has(.throwing), .throwing { display: contents }
  .throwing .basket { --swatch: 1.5rem; grid-area: 2 / 2; grid-template-columns: 1fr }
  .throwing .basket button { padding-block: 0.15rem }
  .throwing .throw { grid-area: 3 / 2 }
  .dial, .outlook { grid-column: 1 }
  aside, .chalkboard, .round-buttons, .levels, .shelf { grid-column: 1 / -1; order: 1 }
}
