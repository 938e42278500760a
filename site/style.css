@import "stet/look";

@palette { color: #1f6b57; gray: warm }

:root {
  --font-heading: "Iowan Old Style", "Palatino Linotype", Palatino, Georgia, serif;
  --radius: 10px;
  --paper: #faf3e1;
  --paper-shade: #efe4c8;
  --ivory: #fffdf4;
  --ink: #2f2a22;
  --faded-ink: #6a604d;
  --forest: #17332d;
  --gold: #f6c945;
  --gilt: #d9b23c;
  --glow: #ffeea0;

  /* A dialog leaves half of this clear on each side. */
  --around-dialog: 24px;
}

body, .game { background: var(--paper); color: var(--ink) }
h1, h2, h3 { margin: 0; font-family: var(--font-heading); letter-spacing: 0 }
p, figure, dl, dd { margin: 0 }

/* The picture fills the window, and the notebook runs down its right side. */

.game {
  display: grid;
  grid-template:
    "stage masthead" auto
    "stage request" auto
    "stage guide" minmax(0, 1fr)
    "controls guide" auto / minmax(0, 1fr) clamp(320px, 36vw, 400px);
  height: 100dvh;
}

.masthead {
  grid-area: masthead;
  display: flex;
  align-items: center;
  justify-content: space-between;
  margin: 0 20px;
  padding: 6px 0 4px;
  border-bottom: 1px solid var(--paper-shade);
}

.masthead h1 { font-size: 1.1rem; line-height: 1.1; font-style: italic; font-weight: 500 }

.masthead nav { display: flex; align-items: center; margin-right: -8px }
.masthead button, .stacked { color: var(--ink) }
:is(.masthead button, .stacked):not(:hover) { background: none; box-shadow: none }
.stacked { flex-direction: column; gap: 2px; height: 40px; padding: 0 6px; font-size: .72rem }

/* The picture */

.stage { grid-area: stage; position: relative; overflow: hidden; cursor: pointer; user-select: none; touch-action: manipulation; -webkit-tap-highlight-color: transparent }
.stage > svg { position: absolute; inset: 0; width: 100%; height: 100%; overflow: visible }
.actors { will-change: transform }

.orbit { fill: none; stroke: #fffbe9; stroke-width: 4; stroke-dasharray: 0 16; stroke-linecap: round; opacity: .6 }
.glow { fill: none; stroke: var(--glow); stroke-width: 6; opacity: .9 }
.glow-end { fill: var(--glow) }
.halo { fill: #fff6cf; fill-opacity: .88; stroke: #ffe27a; stroke-opacity: .5; stroke-width: 14; opacity: 0; transition: opacity .12s }
.closest .halo { opacity: 1 }

.wish { stroke: #241c22; stroke-width: 2.5; stroke-linejoin: round; transition: opacity .4s }
.wish text { fill: #0b0809; stroke: none; font-size: 30px; font-weight: 700; text-anchor: middle }
.wish.granted { opacity: 0 }
.wish circle { fill: none; stroke: none }
.wish.spoiled circle { fill: #e0443066; stroke: #c22f1d; stroke-width: 5; stroke-dasharray: 12 10 }
.star { fill: var(--gold); stroke: #241c22; stroke-width: 2.5; stroke-linejoin: round }

.flying .wings, .aloft .wings { animation: flap .42s ease-in-out infinite alternate }
.perched .wings { animation: bask 5s ease-in-out infinite }
.stage g:nth-child(3n) > g > .wings { animation-delay: -1.3s }
.stage g:nth-child(3n + 1) > g > .wings { animation-delay: -3.1s }

.splash { fill: none; stroke: var(--ivory); stroke-width: 5; opacity: 0; animation: splash .55s ease-out }
.splash.bump { stroke: var(--gold); stroke-width: 16; stroke-dasharray: 5 19.1 }
.splash.refusal { stroke-width: 2 }

@keyframes splash { from { opacity: 1 } to { transform: scale(1.9) } }
@keyframes flap { to { transform: scaleX(.55) } }
@keyframes bask { 70%, 100% { transform: none } 85% { transform: scaleX(.6) } }

/* The buttons */

.controls {
  grid-area: controls;
  display: grid;
  grid-template-columns: 1fr minmax(0, 11rem) 1fr;
  align-items: center;
  gap: 8px 16px;
  padding: 10px 16px 14px;
  background: var(--forest);
  color: var(--paper);
}

.status-line { grid-column: 1 / -1; min-height: 1.4em; font-size: .95rem; line-height: 1.4; text-align: center }

.status-line.hopeless { color: #ffc2a8 }

.tools { display: flex; gap: 4px }
.helps { justify-content: end }
.tools button { border: 0; background: none; box-shadow: none; color: inherit; min-height: 44px; padding-inline: 10px }
.tools button:hover:enabled { background: #ffffff1c }
.tools [aria-pressed="true"], .tools [aria-pressed="true"]:hover:enabled { background: #ffffff38 }
.tools [aria-disabled="true"] { opacity: .5 }
.tools .urged { box-shadow: inset 0 0 0 2px #ffc2a8 }
.controls :focus-visible { outline: 2px solid var(--paper); outline-offset: 2px }

.blink {
  container-type: inline-size;
  width: 100%;
  height: 52px;
  padding: 0;
  border: 0;
  border-radius: 26px;
  background: var(--gold);
  color: var(--forest);
  font: 700 1.3rem var(--font-heading);
  touch-action: manipulation;
}

.blink:hover { background: #ffda6b }
.blink[aria-disabled="true"] { opacity: .55 }

@container (max-width: 6.25rem) {
  .blink svg { display: none }
}

/* The notebook */

.request { grid-area: request; display: grid; gap: 10px; padding: 14px 20px 0 }
.request > header { display: grid; grid-template-columns: minmax(0, 1fr) auto; align-items: center }
.request h2 { font-size: 1.6rem; line-height: 1.1; overflow-wrap: anywhere }
.request .stacked { margin: -10px -8px -10px 0 }
.request h2 small { color: var(--faded-ink); font-size: 1rem; font-weight: 400 }
.advice { color: var(--faded-ink); font-size: .9rem; line-height: 1.35 }

.sketches { display: grid; grid-template-columns: 1fr 1fr; gap: 10px }
.sketches figure { padding: 6px 6px 4px; border: 1px dashed #c9b98f; border-radius: var(--radius); text-align: center }
.sketches .wanted { border: 1px solid var(--gilt); background: var(--ivory) }
.sketches .winning { border: 1px solid var(--gilt); background: var(--glow) }
.sketches svg { display: block; width: 100% }
.sketches figcaption { font-size: .8rem; font-weight: 600 }

.tally { display: flex; justify-content: space-between; padding: 0 4px }
.tally div { display: flex; align-items: baseline; gap: 6px }
.tally dt { color: var(--faded-ink); font-size: .8rem }
.tally dd { font: 700 1.1rem var(--font-heading) }

.guide { grid-area: guide; overflow-y: auto; margin-top: 10px; padding: 10px 20px 12px; border-top: 1px solid var(--paper-shade) }
.guide h3 { font-size: 1.05rem }
.guide h3 small { display: block; color: var(--faded-ink); font: .8rem var(--font-sans) }
.guide ol { display: grid; grid-template-columns: 1fr 1fr; gap: 8px; margin: 8px 0 0; padding: 0; list-style: none }

.guide li {
  display: grid;
  grid-template: "specimen favorites" 1fr "name favorites" auto / minmax(0, 1fr) 54%;
  align-items: center;
  justify-items: center;
  margin: 0;
  padding: 8px 6px;
  border-radius: var(--radius);
  background: var(--paper-shade);
}

.specimen { grid-area: specimen; width: 52px }
.letter { grid-area: specimen; place-self: start; width: 17px; margin: -4px -2px; border: 1px solid var(--ink); border-radius: 50%; color: #0b0809; font: 700 11px/15px var(--font-sans); text-align: center }
.name { grid-area: name; font-size: .78rem; line-height: 1.3; text-align: center }
.boldness { display: flex; justify-content: center; gap: 2px }
.boldness i { width: 7px; height: 7px; border: 1px solid var(--faded-ink); border-radius: 50% }
.boldness .filled { background: var(--faded-ink) }

.favorites { grid-area: favorites; width: 100%; max-width: 110px }
.favorites .head { fill: #5c6b45; opacity: .18 }
.favorites .face { stroke: #5c6b45; stroke-width: 40; stroke-linecap: round }
.favorites .ranked { stroke: var(--ink); stroke-width: 4 }
.favorites .last-resort { fill: none; stroke: var(--faded-ink); stroke-width: 5 }
.favorites text { fill: #17120f; font-size: 70px; font-weight: 700; text-anchor: middle }

/* The dialogs */

.game dialog { background: var(--paper); color: var(--ink) }
.game dialog::backdrop { background: #0d2230b3 }
.game dialog :is(header, .choices) button:not(.primary) { background: var(--paper-shade) }

.refused textarea { font-size: 1rem; word-break: break-all; resize: none }
.refused .choices { margin-top: 12px }

.game .trial { width: fit-content; outline: none }
.working { display: flex; align-items: center; gap: 10px }

.game .portrait { width: min(30rem, 100vw - var(--around-dialog)); padding: 20px; text-align: center }

/* The picture takes the height that's left, but is never too narrow to make out. */
.portrait > svg {
  /* The verdict, the remark, two rows of buttons, and the space in and around the dialog. */
  --other-height: 270px;
  /* As in painting.stet's viewBox. */
  --width-per-height: 700 / 820;

  display: block;
  width: clamp(160px, (100dvh - var(--other-height)) * var(--width-per-height), 100%);
  margin: 0 auto;
  box-shadow: 0 6px 24px #2f2a2259;
  rotate: -1.2deg;
  animation: develop 1.2s ease-out;
}

.portrait .verdict { margin: 18px 0 0 }
.portrait .remark { min-height: 1.5em; margin: 0 0 6px; font-size: .8rem; font-weight: 600; line-height: 1.5 }
.choices { display: flex; flex-wrap: wrap; justify-content: center; gap: 8px }
.portrait .choices { display: grid; grid-template-columns: 1fr 1fr; margin: 0 }
.portrait .choices button { min-height: 40px; padding-inline: 6px; white-space: nowrap }

@keyframes develop { from { filter: sepia(1) brightness(1.7) contrast(.5); rotate: 3deg; scale: .92 } }

.game .album { width: min(62rem, 100vw - var(--around-dialog)); max-width: none; padding: 20px }
:is(.album, .studio) > header { display: flex; flex-wrap: wrap; align-items: center; gap: 8px 12px; margin-bottom: 16px }
:is(.album, .studio) h2 { margin: 0; font-size: 1.6rem }
:is(.album, .studio) > header p { flex: 1; margin: 0; color: var(--faded-ink); white-space: nowrap }

.album .choices { margin-top: 18px }
.studio-crowns { margin-top: 18px; padding-top: 14px; border-top: 1px solid var(--paper-shade) }
.studio-crowns h3 { margin-bottom: 10px; font-size: 1.2rem }
.studio-crowns p { color: var(--faded-ink) }

.tiles { display: grid; grid-template-columns: repeat(auto-fill, minmax(136px, 1fr)); gap: 14px }
.tile { display: grid; align-content: start; justify-items: center; height: auto; padding: 0; transition: scale .15s }
.tile:hover { scale: 1.04 }
.tile svg { display: block; width: 100%; height: auto }
.earned svg { box-shadow: 0 2px 8px #2f2a2259 }
.waiting { grid-template-rows: auto 1fr auto; align-items: center; gap: 2px; padding: 8px; border: 1px dashed #b5a374; border-radius: var(--radius); text-align: center; white-space: normal }
.waiting[aria-current="true"] { border: 1px solid var(--gilt); background: var(--ivory) }
.waiting strong { margin-top: 6px; font: 600 .9rem/1.2 var(--font-heading); overflow-wrap: anywhere }
.waiting small { color: var(--faded-ink) }

.game .help { width: min(36rem, 100vw - var(--around-dialog)); max-width: none; line-height: 1.45 }
.help h2 { font-size: 1.6rem; outline: none }
.help ol { display: grid; gap: 8px; margin: 14px 0; padding-left: 1.4em }
.help li { margin: 0 }
.help h3 { margin: 0; font-size: 1.2rem }
.help h3 + p { margin: 4px 0 14px }
.help .shortcuts { display: block; columns: 2; column-gap: 28px }
.help .shortcuts > * { break-inside: avoid }
.help .choices { margin-top: 16px }

/* The studio. Its bench scrolls as one, unless there's room for the list beside the riverbank. */

.game .studio { display: flex; flex-direction: column; width: min(74rem, 100vw - var(--around-dialog)); max-width: none; height: min(54rem, 100dvh - var(--around-dialog)); max-height: none; padding: 0; overflow: hidden; --edge: 12px }
.studio > header { flex-wrap: nowrap; margin: 0; padding: 10px var(--edge); border-bottom: 1px solid var(--paper-shade) }
.studio > header p { font-size: .9rem; line-height: 1.15; white-space: normal }
.studio > header h2 { flex: none }
.studio h3 { font-size: 1.05rem }
.studio h3 small { color: var(--faded-ink); font: .8rem var(--font-sans) }
.bench { flex: 1; min-height: 0; margin: 0; overflow-y: auto }

.riverbank { display: grid; grid-template-columns: repeat(auto-fit, minmax(235px, 1fr)); align-content: start; align-items: center; gap: 12px 20px; padding: var(--edge) }

/* In a low window the perches shrink to fit, though not so far that their buttons are hard to hit. */
.perches {
  /* The drawing is 1.16 times as wide as it's high, as in studio.stet's frame. Taking 160px off its
     width leaves 138px of height for the studio's header, the heading and the space around them. */
  --width-that-fits: 116dvh - 160px;

  position: relative;
  max-width: clamp(210px, var(--width-that-fits), 340px);
  margin: 8px auto 0;
}

.perches > svg { display: block; border-radius: var(--radius) }
.perches > div { position: absolute; width: 20%; translate: -50% -50% }
.perches .picker { border-radius: 50%; background: color-mix(in srgb, var(--ivory) 80%, transparent) }

.fliers { display: grid; gap: 8px }
.fliers .pickers > :nth-child(-n + 2) .picker { border-color: var(--gilt); background: var(--glow) }
.fliers .choices button { flex: 1; min-height: 40px; padding-inline: 6px; font-size: .9rem }

.pickers { display: grid; grid-template-columns: repeat(7, minmax(0, 1fr)); gap: 3px; max-width: 380px; text-align: center }
.pickers > div > small { display: block; width: min-content; margin: 2px auto 0; color: var(--faded-ink); font-size: .7rem; line-height: 1.1 }
.picker { position: relative; display: grid; grid-template-columns: 100%; place-items: center; width: 100%; min-width: 0; height: auto; min-height: 0; aspect-ratio: 1; padding: 1px; border: 1px solid #c9b98f; background: var(--ivory); box-shadow: none }
.picker:hover { border-color: var(--ink) }
.picker::after { display: none }
.picker svg { width: 100%; height: auto }
.species [role="option"] { min-height: 40px }
.species svg { width: 32px; height: 32px }

.listing { display: flex; flex-direction: column; min-height: 12rem }
.filters { display: flex; flex-wrap: wrap; align-items: start; justify-content: space-between; gap: 8px 20px; padding: var(--edge) var(--edge) 0 }
.filters h3 { width: 100% }
.filters .row { min-height: 42px }
.filters select { width: 7rem; height: 42px; background-color: var(--ivory) }
.filters .pickers { flex: 1 1 270px; max-width: 330px }
.filters .picker small { color: var(--faded-ink) }
.summary { display: flex; align-items: center; justify-content: space-between; gap: 12px; margin: 8px var(--edge) 0; padding: 4px 0; border-top: 1px solid var(--paper-shade) }
.summary button { flex: none; min-height: 36px }
.count { font: 600 1.05rem/1.3 var(--font-heading) }
.shelves { container-type: inline-size; padding: 4px var(--edge) var(--edge) }
.shelf { display: grid; grid-template-columns: repeat(3, minmax(0, 1fr)); gap: 8px; padding-bottom: 8px }
.offer { gap: 2px; padding: 6px 4px 4px; border: 1px solid #dccda4; border-radius: var(--radius); background: var(--ivory); scroll-margin: 12px }
.offer small { color: var(--faded-ink); font-weight: 600 }

@container (min-width: 420px) {
  .shelf { grid-template-columns: repeat(4, minmax(0, 1fr)) }
}

@container (min-width: 660px) {
  .shelf { grid-template-columns: repeat(6, minmax(0, 1fr)) }
}

.game .pick { width: min(24rem, 100vw - var(--around-dialog)); padding: 16px }
.pick form { display: grid; gap: 10px; margin: 0 }

/* The sketch is a little wider than it's high, so a width that fits the height that's left is safe. */
.pick form > svg {
  /* The heading, the title's field, the buttons, and the space in and around the dialog. */
  --other-height: 235px;

  justify-self: center;
  width: clamp(85px, min(36dvh, 100dvh - var(--other-height)), 100%);
}

.pick h2 { margin: 0; font-size: 1.4rem; text-align: center; overflow-wrap: anywhere }
.pick h2 small { color: var(--faded-ink); font-size: 1rem; font-weight: 400; white-space: nowrap }

@media (min-width: 760px) and (min-height: 560px) {
  .shelves { flex: 1; overflow-y: auto; scrollbar-gutter: stable }
  .game .studio { --edge: 20px }
  .bench { display: grid; grid-template: minmax(0, 1fr) / clamp(300px, 32vw, 380px) minmax(0, 1fr); overflow: hidden }
  .riverbank { overflow-y: auto; border-right: 1px solid var(--paper-shade) }
}

/* Where the row of buttons is short of room, each has its word under its icon. */

@media (max-width: 1240px) {
  .controls { column-gap: 6px; padding-inline: 8px }
  .status-line { display: grid; align-content: center; min-height: 2.8em; font-size: .85rem }
  .tools { gap: 0 }
  .tools button { flex-direction: column; gap: 3px; height: auto; padding: 4px min(7px, 1.5vw); font-size: .72rem; white-space: nowrap }
}

/* In a low window, the notebook's drawings shrink. In a very low one, the field guide goes below. */

@media (max-height: 740px) {
  .sketches svg { max-height: 15vh }
  .guide li { padding-block: 4px }
  .favorites { max-width: 84px }
  .specimen { width: 44px }
}

@media (max-height: 520px) {
  .game {
    /* The notebook leaves this width for the buttons, and the picture leaves them this height. */
    --controls-width: 400px;
    --controls-height: 116px;

    grid-template:
      "stage masthead" auto
      "stage request" minmax(0, 1fr)
      "controls request" auto
      "guide guide" auto / minmax(0, 1fr) clamp(210px, 100vw - var(--controls-width), 300px);
    height: auto;
  }

  .stage { min-height: calc(100svh - var(--controls-height)) }
  .masthead h1 { font-size: .85rem }
  .request { align-content: start }
  .sketches svg { max-height: none }
  .blink { height: 44px; font-size: 1.1rem }
  .guide ol { grid-template-columns: repeat(auto-fill, minmax(145px, 1fr)) }
}

/* In a low, wide window, a portrait has its words and buttons beside it. */

@media (max-height: 520px) and (min-width: 560px) {
  .game .portrait { display: grid; grid-template: 1fr auto 1fr / minmax(0, 1fr) 18rem; column-gap: 20px; width: min(40rem, 100vw - var(--around-dialog)); max-width: none }

  /* Here the picture leaves room only for the space in and around the dialog. */
  .portrait > svg { --other-height: 100px; grid-row: 1 / -1; align-self: safe center }
  .portrait .verdict { align-self: end; margin: 0 }
  .portrait .choices { align-self: start }
}

/* On a small phone that's on its side, the notebook is narrower still. */

@media (max-height: 520px) and (max-width: 700px) {
  .masthead { flex-wrap: wrap; margin: 0 12px; padding: 2px 0 }
  .masthead h1 { font-size: .75rem }
  .request { gap: 6px; padding: 8px 12px 0 }
  .request h2 { font-size: 1.1rem }
  .request .stacked span { font-size: 0 }
  .advice { font-size: .78rem }
  .tally { padding: 0 }
  .tally div { gap: 3px }
  .tally dt { font-size: .7rem }
  .tally dd { font-size: .95rem }
}

/* On an upright phone or tablet, the request goes above the picture and the field guide below. */

@media (max-width: 559px), (max-width: 700px) and (min-height: 521px), (max-width: 1000px) and (orientation: portrait) {
  .game {
    grid-template: "masthead" auto "request" auto "stage" auto "controls" auto "guide" auto / minmax(0, 1fr);
    height: auto;
  }

  .masthead { flex-wrap: nowrap; margin: 0 12px; padding: 2px 0 }
  .masthead h1 { font-size: 1rem }
  .request { grid-template-columns: minmax(0, 1fr) auto; gap: 6px; padding: 8px 12px }
  .request h2 { font-size: 1.25rem }
  .advice { font-size: .82rem }
  .sketches svg { max-height: 13svh }
  .request > header, .advice { grid-column: 1 / -1 }
  .tally { flex-direction: column; justify-content: center; padding: 0 0 0 4px }
  .tally div { justify-content: space-between }

  /* The picture is no taller than a square, and takes the height that's left. */
  .stage {
    /* The masthead, the request and the buttons. */
    --other-height: 365px;
    /* The top of the field guide shows too, but not if that would take the picture below 280px. */
    --guide-glimpse: 45px;
    --least-height: clamp(170px, 100svh - var(--other-height), 280px);

    height: clamp(var(--least-height), 100svh - var(--other-height) - var(--guide-glimpse), 100vw);
  }

  .controls { grid-template-columns: auto minmax(0, 1fr) auto; row-gap: 4px; padding: 6px 4px 10px }
  .status-line { padding-inline: 8px; font-size: .82rem }
  .blink { justify-self: center; max-width: 14rem; font-size: clamp(.9rem, 4.6vw, 1.1rem) }
  .guide { margin: 0; padding-inline: 12px }
  .toasts { --toasts-inset: 40svh 1rem auto auto }
  .guide ol { grid-template-columns: repeat(auto-fill, minmax(145px, 1fr)) }
}

@media (prefers-reduced-motion: reduce) {
  .game .wings, .game .splash, .portrait > svg { animation: none }
}
