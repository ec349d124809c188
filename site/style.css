@import "stet/look";

@palette { color: #f0a73a; gray: warm }

:root {
  --font-heading: "Iowan Old Style", "Palatino Linotype", Palatino, Georgia, serif;
  --soil: #21140e;
  --cream: #f8ecd6;
  --faded: #c4ab8e;
  --gold: #f4b446;
}

body { background: var(--soil) }

.game {
  display: grid;
  grid-template: auto minmax(15rem, 1fr) auto / minmax(0, 1fr);
  height: 100dvh;
  user-select: none;
  background: var(--soil);
  color: var(--cream);
}

.game > header {
  display: flex;
  align-items: center;
  gap: 0.25rem 1.5rem;
  padding: 0.5rem 1.25rem;
}

h1 { margin: 0; font-size: 1.3rem; white-space: nowrap }

.game nav { display: flex; gap: 0.4rem; margin-left: auto }

.game nav button {
  position: relative;
  display: grid;
  place-items: center;
  width: 2rem;
  height: 2rem;
  border: 1.5px solid #c4ab8e60;
  border-radius: 50%;
  color: var(--cream);
  font-weight: 600;
}

.game nav button.won { border-color: var(--gold) }
.game nav button[aria-pressed="true"] { background: var(--cream); color: var(--soil) }

.game nav .won::after {
  content: "✓";
  position: absolute;
  inset: -0.45rem -0.35rem auto auto;
  color: var(--gold);
  text-shadow: 0 0 2px var(--soil), 0 0 2px var(--soil), 0 0 2px var(--soil);
}

.game nav .within-par::after { content: "★" }

.hill { display: flex; align-items: baseline; gap: 0.7rem; width: 17rem; margin: 0; white-space: nowrap }
.hill strong { font: 600 1.1rem var(--font-heading) }
.hill span { color: var(--faded) }
.tools { display: flex; margin-left: auto }
.tools [aria-pressed]:not(:hover) { background: none }

/* The hill */

.stage { position: relative; overflow: hidden }

.scene { position: absolute; width: 100%; height: 100%; outline: none; cursor: grab; touch-action: none }
.scene:active { cursor: grabbing }

.commentary, .hint {
  width: fit-content;
  margin: 0 auto;
  padding: 0.4rem 1.1rem;
  border-radius: 1.1rem;
  background: #21140ed0;
  font-size: 1rem;
  text-align: center;
  text-wrap: balance;
  pointer-events: none;
}

.commentary { position: absolute; inset: auto 0.75rem 0.75rem }
.commentary p { margin: 0 }

/* These are beside the map, since a phone has no room for them under the ball. */
.sky {
  position: absolute;
  inset: 0.75rem 0.75rem auto auto;
  display: flex;
  flex-wrap: wrap;
  align-items: start;
  justify-content: end;
  gap: 0.4rem;
  max-width: calc(58% - 3.25rem);
  pointer-events: none;
}

.sky button { border-radius: 1.1rem; background: #21140ed0; color: var(--cream); pointer-events: auto }
.sky button:hover { background: var(--soil) }
.hint { margin: 0; color: var(--gold) }

/* The controls */

.controls {
  display: grid;
  grid-template: "checks packer pebble kicking kick" / 11rem 10rem minmax(0, 15rem) minmax(0, 17rem) auto;
  align-items: center;
  justify-content: center;
  gap: 0.5rem clamp(0.75rem, 2.2vw, 2rem);
  padding: 0.75rem 1.25rem;
}

.packer {
  grid-area: packer;
  width: 100%;
  aspect-ratio: 1;
  border-radius: 1rem;
  background: #3a261a;
  cursor: grab;
  touch-action: none;
}

.packer:active { cursor: grabbing }
.packer.locked { cursor: not-allowed }

.checks { grid-area: checks; display: grid; gap: 0.9rem; margin: 0 }
.checks dt { color: var(--cream); font-weight: 600 }
.checks dd { margin: 0; color: var(--faded); white-space: nowrap }

.checks dt::before {
  content: "";
  display: inline-block;
  width: 0.65rem;
  height: 0.65rem;
  margin-right: 0.45rem;
  border: 1.5px solid var(--faded);
  border-radius: 50%;
}

.checks .met dt::before { border-color: #9bf08a; background: #9bf08a; box-shadow: 0 0 8px #9bf08a90 }

.pebble { grid-area: pebble }
.controls fieldset { display: grid; gap: 0.4rem; min-width: 0; margin: 0; padding: 0; border: 0 }

.controls legend {
  margin-bottom: 0.3rem;
  padding: 0;
  color: var(--gold);
  font: italic 600 1.05rem var(--font-heading);
}

.slider { display: grid; grid-template-columns: 1fr auto; gap: 0; font-weight: 400 }
.slider input { grid-column: 1 / -1; width: 100%; accent-color: var(--gold) }
.amount { color: var(--faded); font-variant-numeric: tabular-nums }

.kicking { grid-area: kicking; display: grid; gap: 1.8rem }
.kicks-left { display: flex; align-items: center; justify-content: space-between; margin: 0 }
.pips { display: flex; gap: 4px }

.pips i {
  width: 13px;
  height: 13px;
  border: 1.5px solid var(--gold);
  border-radius: 50%;
  background: var(--gold);
  transition: background 0.3s, opacity 0.3s;
}

.pips .spent { background: none; opacity: 0.35 }

button.kick {
  grid-area: kick;
  width: 6.5rem;
  height: 6.5rem;
  border-radius: 50%;
  font: 700 1.6rem var(--font-heading);
}

button.kick.over { font-size: 1.1rem; white-space: normal }

/* The tracing */

dialog.tracing-dialog {
  --rule: 3px double #6b564060;
  width: min(72rem, 100vw - 1.5rem);
  max-width: none;
  padding: clamp(1rem, 2.5vw, 1.75rem);
  background: #f7eed9;
  color: #3a2a1a;
  color-scheme: light;
}

.tracing-dialog hgroup {
  padding-bottom: 1rem;
  border-bottom: var(--rule);
  outline: none;
  text-align: center;
}

.tracing-dialog h2 { font: 700 2rem var(--font-heading) }
.tracing-dialog hgroup p { margin: 0.2rem 0 0; color: #6b5640; font-size: 1.05rem }

.tracing {
  display: block;
  width: 100%;
  max-height: clamp(8rem, 100dvh - 22rem, 56dvh);
  margin: 0;
  object-fit: contain;
}

.legend {
  display: grid;
  grid-template-columns: repeat(auto-fill, minmax(min(21rem, 100%), 1fr));
  gap: 0.2rem 0.5rem;
  margin: 0;
  padding: 1rem 0 0;
  border-top: var(--rule);
  font-weight: 700;
  list-style-position: inside;
}

.legend li { margin: 0 }
.legend span { color: #3a2a1a; font-weight: 400 }

.link-to-copy { flex-basis: 100%; margin: 0; font-size: 0.85rem; overflow-wrap: anywhere }
.link-to-copy span { font-weight: 600; user-select: all }

/* A window that's too short for the tracing scrolls it behind its buttons. */
.tracing-dialog > footer { position: sticky; bottom: 0; background: #f7eed9; box-shadow: 0 2rem #f7eed9 }

/* A notice goes over the map or the tracing's heading, where it hides no button. */
.toasts { --toasts-inset: 6rem auto auto 0.25rem; width: fit-content; max-width: 60vw }
.game:has(.tracing-dialog) .toasts { --toasts-inset: 0.25rem auto auto 0.25rem }

/* The help */

dialog.help { width: min(38rem, 100vw - 1.5rem); max-width: none }
.help h2 { outline: none; font: 700 1.5rem var(--font-heading) }
.help li + li { margin-top: 0.4rem }
.help .shortcuts { display: grid; grid-template-columns: repeat(auto-fit, minmax(14rem, 1fr)); gap: 0 2rem }
.help strong { color: var(--gold) }

/* Smaller screens */

@media (width < 62rem) {
  .game > header { gap: 0.25rem 0.75rem; padding-inline: 0.75rem }
  .hill { width: auto }
  h1 { font-size: 1.1rem }

  .controls { grid-template-columns: 9.5rem 8.5rem minmax(0, 1fr) minmax(0, 1.2fr) auto; gap: 1rem }
  .kicks-left { flex-wrap: wrap }
  button.kick { justify-self: end; width: 5rem; height: 5rem; font-size: 1.3rem }
  button.kick.over { padding: 0; font-size: 0.95rem }
}

@media (width < 48rem) {
  .game > header { display: grid; grid-template: "title tools" "hills hill" / auto minmax(0, 1fr) }
  h1 { grid-area: title; justify-self: start; font-size: min(1.1rem, 4.7vw) }
  .tools { grid-area: tools; justify-self: end; margin: 0 }
  .game nav { grid-area: hills; gap: 0.25rem; margin: 0 }
  .hill { grid-area: hill; display: grid; gap: 0; font-size: 0.75rem; line-height: 1.2; text-align: right }
  .hill strong { font-size: 0.95rem }
  .commentary { inset: auto 0.5rem 0.5rem; padding: 0.3rem 0.7rem; font-size: 0.85rem; line-height: 1.3 }
  .hint { padding: 0.4rem 0.6rem; font-size: 0.75rem; line-height: 1.3 }
  .tracing-dialog h2 { font-size: 1.5rem }

  .controls {
    grid-template:
      "packer pebble pebble"
      "checks checks checks"
      "kicking kicking kick" / 9.5rem minmax(0, 20rem) auto;
    gap: 0.6rem 1rem;
    padding-inline: 0.75rem;
  }

  .checks { grid-template-columns: 9.5rem 1fr; gap: 1rem; font-size: 0.8rem }
  .kicking { gap: 0.4rem }
  .kicking legend { display: none }
}

/* A short phone has all three sliders beside the close-up, which leaves the hill its height. */
@media (width < 48rem) and (height < 42rem) and ((orientation: portrait) or (height >= 34rem)) {
  .game > header { row-gap: 0; padding-block: 0.125rem 0.375rem }

  .controls {
    grid-template:
      "packer pebble pebble"
      "packer strength strength"
      "checks checks kick"
      "left left kick" / 8.5rem minmax(0, 20rem) auto;
    gap: 0.125rem 0.75rem;
    padding-block: 0.5rem;
  }

  .controls fieldset { gap: 0.125rem }
  .controls legend { display: none }
  .slider { font-size: 0.875rem; line-height: 1.3 }
  .kicking { display: contents }
  .kicking fieldset { grid-area: strength }
  .kicks-left { grid-area: left; justify-content: start; gap: 0 0.6rem; font-size: 0.875rem }
  .checks { grid-template-columns: auto; gap: 0; margin-top: 0.375rem }
  .checks div { display: grid; grid-template-columns: 5.25rem auto; align-items: baseline }

  /* The margin keeps a finger that just misses Strength off Kick. */
  button.kick { width: 3.75rem; height: 3.75rem; margin-top: 0.75rem; padding: 0; font-size: 1.15rem }
  button.kick.over { font-size: 0.75rem }

  /* The only room for notices is over the title, so each goes on top of the last. */
  .toasts { --toasts-inset: 0.25rem auto auto 0.25rem; display: grid }
  .toast { grid-area: 1 / 1; margin: 0; padding-block: 0.3rem; font-size: 0.875rem }
}

/* A small tracing has no corner to spare, so its zoom buttons go under it. */
@media (width < 62rem) or (height < 34rem) {
  dialog.tracing-dialog { max-height: calc(100dvh - 1rem) }
  .tracing-dialog hgroup { padding-bottom: 0.5rem }
  .tracing-dialog hgroup p { font-size: 0.9rem }
  .tracing-dialog .zoomable-buttons { position: static; justify-content: end; margin-top: 0.25rem }
  .tracing-dialog > footer { gap: 0.25rem 0.5rem; margin-top: 0.75rem }
  .tracing-dialog > footer button { padding-inline: 0.6rem; font-size: 0.875rem }
  .legend { gap: 0 0.5rem; padding-top: 0.5rem; font-size: 0.8rem }
  .link-to-copy { font-size: 0.75rem; line-height: 1.25 }
}

@media (width < 30rem) {
  .tracing-dialog > footer button { flex: 1 1 40% }
}

/* A phone on its side has the controls beside the hill. */
@media (height < 34rem) and (orientation: landscape) {
  .game { grid-template: auto minmax(0, 1fr) / minmax(0, 1fr) 19rem }
  .game > header { grid-column: 1 / -1; padding-block: 0.25rem }

  .controls {
    grid-template:
      "packer pebble pebble"
      "checks checks checks"
      "kicking kicking kick" / 7rem minmax(0, 1fr) auto;
    align-content: safe center;
    gap: 0.4rem 0.75rem;
    padding: 0.4rem 0.75rem;
    overflow-y: auto;
  }

  .controls legend, .pips { display: none }
  .kicking { gap: 0.4rem }
  .checks { grid-template-columns: 7rem 1fr; gap: 0.75rem; font-size: 0.8rem }

  /* The legend goes beside the tracing. */
  dialog.tracing-dialog[open] {
    display: grid;
    grid-template:
      "heading legend" auto
      "picture legend" 1fr
      "buttons buttons" auto / minmax(0, 1fr) minmax(0, 20rem);
    gap: 0.25rem 0.75rem;
    padding: 0.6rem 1rem;
  }

  .tracing-dialog hgroup { grid-area: heading; padding-bottom: 0.25rem }
  .tracing-dialog h2 { font-size: 1.25rem }
  .tracing-dialog hgroup p { margin: 0 }
  .tracing-dialog .zoomable { grid-area: picture; align-self: center; margin: 0 }
  .tracing-dialog > footer { grid-area: buttons; margin: 0 }
  .tracing { max-height: calc(100dvh - 14rem) }
  .legend { grid-area: legend; align-content: start; padding: 0; border: 0; line-height: 1.4 }
}
