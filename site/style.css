@import "stet/look";

@palette { color: #d2570a; gray: warm }

:root {
  --radius: 0.75rem;
  --font-heading: "Iowan Old Style", "Palatino Linotype", Palatino, Georgia, serif;
  --rind: light-dark(#963800, #ffb066);
  --leaf: light-dark(#256b48, #86d3a3);
  --groove: light-dark(#ecdab6, #48382b);
  --paper: light-dark(#fdf4e1, #231b16);
}

h1, h2 { margin: 0; font-family: var(--font-heading) }
p { margin: 0 }
dialog { background: var(--paper) }
dialog h2 { color: var(--rind); font-size: 1.5rem }

.market {
  display: grid;
  grid-template:
    "stage sign" auto
    "stage notes" minmax(0, 1fr)
    "counter notes" auto
    "counter menu" 3.25rem
    / minmax(0, 1fr) 23rem;
  height: 100dvh;
  background: var(--paper);
}

.counter {
  grid-area: counter;
  display: grid;
  min-height: 8.25rem;
  padding: 0.875rem;
  border-top: 4px solid #4d2b13;
  background: repeating-linear-gradient(#86522a 0 2.6rem, #603818 0 2.75rem);
}

.choices { display: flex; justify-content: center; gap: 0.75rem; min-width: 0 }

/* The look of the crate's cards and the Polish button, each of which sets its own --face. */
.choice {
  border-radius: 1rem;
  background: var(--face);
  color: var(--foreground);
  box-shadow: 0 3px 0 #0004;
  transition: translate 120ms, background 120ms;
}

.choice:hover { background: var(--paper) }
.choice:focus-visible { outline: 3px solid white; outline-offset: 4px }

.choice[aria-pressed="true"] {
  background: var(--paper);
  box-shadow: 0 0 0 4px #ffb52e, 0 8px 8px #0005;
  translate: 0 -3px;
}

.choice strong { font: 700 1.15rem var(--font-heading) }

.portrait { flex: none; width: var(--portrait); height: var(--portrait) }

.sign {
  grid-area: sign;
  display: grid;
  gap: 0.625rem;
  padding: 1rem 1.125rem 0.625rem;
}

.sign h1 { justify-self: start; color: var(--rind); font-size: 1.9rem; line-height: 1.1 }
.sign h1 i { color: var(--leaf); font-size: 0.72em; font-weight: 400 }

.unreadable {
  padding: 0.25rem 0.625rem;
  border: 1px solid var(--rind);
  font-size: 0.8rem;
  line-height: 1.3;
}

.notes {
  grid-area: notes;
  display: grid;
  grid-template-columns: minmax(0, 1fr);
  align-content: start;
  gap: 0.625rem;
  padding: 0.25rem 1rem 1rem;
  overflow-y: auto;
  font-size: 0.875rem;
  line-height: 1.4;
}

.menu {
  grid-area: menu;
  display: flex;
  flex-wrap: wrap;
  align-items: center;
  justify-content: space-between;
  padding: 0 0.5rem;
  border-top: 1px solid var(--groove);
}

.note {
  padding: 0.75rem;
  border: 1px solid var(--groove);
  border-radius: 1rem;
  background: light-dark(#fffcf4, #2f251e);
}

.note h2 { font-size: 1.2rem }
.gain { color: var(--leaf); font-weight: 600 }
.loss { color: light-dark(#b3242b, #ff9a94); font-weight: 600 }

@media (max-width: 1270px) {
  .counter { min-height: 7.5rem; padding: 0.625rem; background: #86522a }
  .choices { gap: 0.5rem }
}

@media (max-width: 860px) {
  .market {
    grid-template:
      "sign" auto
      "stage" min(92vw, max(60svh, 12rem))
      "counter" auto
      "notes" 1fr
      "menu" minmax(3.25rem, auto)
      / minmax(0, 1fr);
  }
}

@media (max-width: 359px) {
  .menu button { padding-inline: 0.375rem }
}

/* Where it fits beside the title, the heap doesn't jump when the first move takes it away. */
@media (orientation: portrait) and (min-width: 360px) and (max-width: 860px) {
  .last-day {
    position: absolute;
    inset: 0.1875rem 0.5rem auto auto;
    min-height: 2rem;
    padding: 0 0.5rem;
    font-size: 0.8rem;
  }
}

/* A low window is wider than it's tall, at most 1000px wide and at most 500px tall, as a phone is
   when it's held sideways. A media query can't be given a name, so every view's rules for one are in
   the three below. Their selectors have to be more specific than those in the views' own sheets. */

/* In a narrow window or a low one, the title and the score are smaller. */
@media (max-width: 860px), (orientation: landscape) and (max-width: 1000px) and (max-height: 500px) {
  .market { height: auto; min-height: 100dvh }
  .sign { gap: 0.25rem; padding: 0.5rem 0.875rem }
  .sign h1 { font-size: 1.35rem }
  .sign > p { display: none }
  .score .total strong { font-size: 1.6rem }
  .score .meter { margin-bottom: 1rem }
  .notes { padding: 0.625rem }
}

/* In a very narrow window or a low one, what's on the counter is stacked. */
@media (max-width: 560px), (orientation: landscape) and (max-width: 1000px) and (max-height: 500px) {
  .counter .crate { --portrait: 3.25rem }
  .crate button { flex-direction: column; gap: 0.125rem; padding: 0.375rem 0.125rem; text-align: center }
  .crate strong { font-size: min(1rem, 6.6cqi) }
  .crate em { font-size: 0.66rem }
  #polish { align-self: start; width: 3.75rem; padding-block: 0.5rem }
  #polish strong { font-size: 1rem }
  .closing div { flex-basis: 100%; text-align: center }
}

/* In a low window, however narrow, what's on the counter is shorter too. */
@media (orientation: landscape) and (max-width: 1000px) and (max-height: 500px) {
  .counter .crate { --portrait: 2.5rem }
  .counter .closing { gap: 0.25rem; padding: 0.5rem; font-size: 0.8rem }
  .closing h2 { font-size: 1.15rem }
  .closing .stars { font-size: 1.75rem }

  /* Only from this width is there room for the rest beside the heap. The heap then has the whole
     height, and at least as much width, which is more than it has upright. But in a squarer window,
     it leaves enough for what's beside it. The heap and the menu stay put while the notes are
     scrolled to. */
  @media (min-width: 480px) {
    .market {
      grid-template:
        "stage sign" auto
        "stage counter" auto
        "stage notes" 1fr
        "stage menu" minmax(3rem, auto)
        / minmax(min(100svh, 100% - 15rem), 1fr) minmax(0, 23rem);
    }

    .market .stage { position: sticky; top: 0; height: 100svh }
    .stage .reminder { display: block }
    .counter { padding: 0.5rem }
    .menu { position: sticky; bottom: 0; padding: 0 0.25rem; background: var(--paper) }
    .menu button { gap: 0.25rem; padding-inline: 0.25rem; font-size: 0.8rem }
    .notes button { scroll-margin-bottom: 3rem }
  }
}
