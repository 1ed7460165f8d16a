@import "stet/look";

@palette { color: #f0a63c; gray: warm }

:root {
  --night: #15131d;
  --panel: #1e1b28;
  --rule: #35303f;
  --cream: #f6e7c4;
  --faint: #b3a9b4;
  --amber: #ffc15e;
  --font-heading: "Rockwell", "Roboto Slab", "Bookman Old Style", Georgia, serif;
}

html, body, main { background: var(--night); color: var(--cream) }
main { position: relative; max-width: 2000px; margin: 0 auto }
button.primary { min-width: 10.5em; background: var(--amber); color: #2a1a08 }

.marquee {
  position: absolute;
  z-index: 1;
  top: 1.6vw;
  right: 2.4vw;
  display: grid;
  gap: 0.5rem;
  text-align: right;
  pointer-events: none;
}
.marquee h1 { margin: 0; font-size: clamp(1.6rem, 3.1vw, 3.6rem); line-height: 1.1 }
.marquee p { margin: 0; font-size: max(0.9rem, 1vw); color: #d5cbdc }

/* On a narrow screen the picture stays large enough to touch, and scrolls sideways. A key
   scrolls before the train has moved, so the padding leaves room for the 4 m that it may go. */
#viewport { overflow: auto hidden; scrollbar-width: thin; scroll-padding-inline: 90px }

/* The backdrop, the canvas and the handles lie exactly on top of each other. */
.stage {
  position: relative;
  min-width: 880px;
  aspect-ratio: 1400 / 480;
  background: linear-gradient(#10142b, #23244a 38%, #563a5c 66%, #a85a4c 84%);
  user-select: none;
  -webkit-user-select: none;
}
.stage > * { position: absolute; inset: 0; width: 100%; height: 100% }

/* A touch on the sky falls through, so it can still scroll the page. */
#handles { pointer-events: none; touch-action: none }
.handle { fill: transparent; cursor: grab; pointer-events: all; outline: none }
#handles:active { cursor: grabbing }
.handle:focus-visible { stroke: #8fe3ff; stroke-width: 3 }
.ring { stroke: #8fe3ff; stroke-width: 1.5 }
.rope, .hint { pointer-events: none; fill: var(--cream); text-anchor: middle; font-size: 17px }
.rope line { stroke: var(--cream); stroke-width: 2; stroke-dasharray: 6 4 }
.rope text { paint-order: stroke; stroke: var(--night); stroke-width: 5; font-weight: 600 }
.hint { font-family: var(--font-heading); font-style: italic; font-size: 19px }
.hint path { fill: none; stroke: var(--cream); stroke-width: 1.5; stroke-linecap: round }

.platform {
  position: relative;
  display: flex;
  flex-wrap: wrap;
  align-items: center;
  gap: 0.5rem;
  margin-top: -0.6rem;
  padding: 0 1.25rem 0.75rem;
}
/* This notice may come or go in the middle of a press, so it moves nothing. */
.passing { flex: 1 1 0; line-height: 1.1; color: var(--amber) }
.legend { display: flex; gap: 1.4rem; margin: 0 0 0 auto; padding: 0; font-size: 0.8rem }
.legend li { display: flex; align-items: center; gap: 0.45rem; margin: 0; color: var(--faint) }
.legend li::before { content: ""; width: 1rem; height: 4px; border-radius: 4px }
.legend .squeezed::before { background: #f2603c }
.legend .stretched::before { background: #6cc7e6 }
.legend .slipping::before {
  width: 7px;
  height: 7px;
  background: #fff;
  box-shadow: 0 0 6px 3px orange;
}

.recorder {
  display: flex;
  flex-wrap: wrap;
  align-items: center;
  gap: 0.5rem 1rem;
  padding: 0 1.25rem 0.75rem;
  font-variant-numeric: tabular-nums;
}
.keys { display: flex; flex-wrap: wrap; gap: 0.5rem }
.keys button { min-width: 6.5em }
.keys .save { min-width: 9em }
.record svg { color: #f2603c; fill: currentColor }
.running { display: flex; align-items: center; gap: 0.75rem; max-width: 100%; white-space: nowrap }
.running progress { width: 9rem; min-width: 0; accent-color: var(--amber) }
.readout, .notes { display: flex; flex-wrap: wrap; gap: 0 1rem; min-width: 0 }
.notes p { margin: 0; color: var(--faint) }
.notes .notice { color: var(--amber) }

.bench { display: grid; grid-template-columns: 4fr 6fr 5fr; gap: 1rem; padding: 0 1.25rem 1rem }
.bench section {
  container-type: inline-size;
  display: flex;
  flex-direction: column;
  gap: 0.55rem;
  min-width: 0;
  padding: 0.8rem 1rem;
  border: 1px solid var(--rule);
  border-radius: 10px;
  background: var(--panel);
  font-variant-numeric: tabular-nums;
}
.bench header { display: flex; align-items: baseline; justify-content: space-between; gap: 0.5rem }
.bench h2 { font-size: 1.2rem; margin: 0; white-space: nowrap }
.bench p, .bench small { margin: 0; color: var(--faint) }
.bench strong { color: var(--cream) }

.ticking { color: var(--cream) }
.creaking { color: var(--amber) }
.groaning { color: #ff8352 }
.tape {
  position: relative;
  flex: 1;
  min-height: 11rem;
  border-radius: 6px;
  background: var(--night);
}
.tape canvas { position: absolute; inset: 0; width: 100%; height: 100% }
.band {
  position: absolute;
  z-index: 1;
  left: 0;
  right: 0;
  padding: 0.2rem;
  font-size: 0.75rem;
}
/* The dots pass behind a label, since they're the same color as its words. */
.plate { width: fit-content; padding: 0 0.3rem; border-radius: 4px; background: var(--night) }
.band + .band { border-top: 1px dashed var(--rule) }
.band span { color: var(--faint) }

.dial {
  display: grid;
  grid-template-columns: 4.6rem 1fr 4.8rem;
  align-items: center;
  gap: 0.5rem;
  margin: 0;
}
.dial > * { grid-column: auto }
.dial input { min-width: 0; min-height: 1.5rem; height: 1.5rem; accent-color: var(--amber) }
.dial > span { color: var(--faint); font-weight: 400; text-align: right; white-space: nowrap }

.chosen::before {
  content: "";
  display: inline-block;
  width: 0.75em;
  height: 0.75em;
  margin-right: 0.4em;
  border: 2px solid #8fe3ff;
  border-radius: 50%;
}
/* The button stays put as the joint's name and count change, and quick taps don't zoom the page. */
.bench header:has(.hear) { align-items: center }
.bench .chosen + p { margin-left: auto; text-align: right }
.hear { flex: none; touch-action: manipulation }
.gauge {
  display: grid;
  grid-template-columns: 6.4rem 1fr 6.2rem;
  align-items: center;
  gap: 0.4rem;
  white-space: nowrap;
}
.gauge p:last-child { text-align: right }
.bar { height: 0.7rem; border-right: 3px solid var(--cream); background: var(--night) }
.bar div { height: 100%; background: #f2603c }
/* There's room for eight beams, so the panel stays put from one joint to the next. */
.bench .beams { --inset: 0.3rem; min-height: 11.75rem; border: 0; background: none }
.beams :is(th, td) {
  height: 1.25rem;
  padding: 0 var(--inset);
  border: 0;
  background: var(--panel);
  font-size: 0.8rem;
  line-height: 1.2;
}
.beams th button { margin-inline: calc(-1 * var(--inset)); padding-inline: var(--inset) }
/* In a narrow panel, only the column that's sorted has room for its arrow. */
@container (max-width: 20rem) {
  .bench .beams { --inset: 0.1rem }
  .beams th:not([aria-sort]) svg { display: none }
}

.dial + small { margin-top: -0.5rem }
.choice { display: grid; grid-template-columns: 4.6rem 1fr; align-items: center; gap: 0.5rem }
.choice .segmented { display: flex; width: auto }
.choice .segmented button { flex: 1; padding-inline: 0.25rem }
/* Build another takes a line of its own, sooner than leave too little room for six digits. */
.seed { display: flex; flex-flow: row wrap; align-items: center; gap: 0.5rem }
.seed label { width: 4.6rem }
.seed input { flex: 100 0 calc(6ch + 1.75rem); width: 0 }
.seed button { flex: 1 0 auto }
.seed small { width: 100% }

@media (max-width: 1100px) {
  .marquee { position: static; padding: 1rem 1rem 0; background: #10142b; text-align: left }
  .platform { margin-top: 0; padding-inline: 0.75rem }
  .passing {
    position: absolute;
    inset: auto 0 100%;
    padding: 0.25rem 0.75rem;
    background: var(--night);
    font-size: 0.8rem;
    pointer-events: none;
  }
  .recorder { padding-inline: 0.75rem }
  /* There's always room for two lines, so the dials stay put as a take or a replay ends. */
  .readout { flex: 1 18rem; flex-direction: column; justify-content: center; min-height: 2lh }
  .bench { grid-template-columns: 1fr 1fr; padding-inline: 0.75rem }
  .bench section:nth-child(2) { order: -1; grid-column: 1 / -1 }
}
@media (min-width: 880px) {
  .swipe { display: none }
}
@media (max-width: 720px) {
  .platform .primary { flex: 1 }
  .keys { width: 100% }
  .keys button, .running progress { flex: 1 }
  .keys button, .hear { min-height: 44px }
  .hear svg { display: none }
  .legend { width: 100%; justify-content: center }
  .bench { grid-template-columns: 1fr }
  .bench .beams { min-height: 0 }
}
