.controls { grid-area: controls; display: grid; grid-template-columns: minmax(0, 1fr); gap: 1.1rem; }
section { display: grid; gap: 0.8rem; }

.moods { display: flex; flex-wrap: wrap; gap: 0.35rem; }
.moods button { border-radius: 1rem; }

.forgive { display: grid; gap: 0.15rem; }
.forgive label { font: inherit; }

.control { display: grid; gap: 0.15rem; --tint: var(--gold); }
.control p { display: flex; align-items: baseline; justify-content: space-between; }
.control label { font: inherit; }
.control input { width: 100%; }
.control output { color: var(--tint); font-weight: 600; font-variant-numeric: tabular-nums; }
.warmth { --tint: var(--warmth); }
.wind { --tint: var(--wind); }
.rain { --tint: var(--rain); }

/* The margin is one thumb wide, which lines the bars up with the slider's values. */
.bars { display: flex; align-items: end; gap: 1px; height: 1.6rem; margin-inline: 16px; }
.bars span { flex: 1; border-radius: 2px 2px 0 0; background: var(--line); }
.bars .lit { background: var(--tint); }

/* If her plans make the panel taller than the window, it scrolls until the last is in sight. */
@media (min-height: 46rem) {
  .controls { position: sticky; top: min(1rem, 100dvh - var(--controls-height) - 1rem); }
}

/* On a phone, the controls are a strip along the bottom, so that she can watch the days bloom as she drags. */
@media (max-width: 56rem) {
  .controls {
    position: sticky;
    top: auto;
    bottom: 0;
    z-index: 5;
    order: 1;
    gap: 0.25rem;
    margin-inline: -0.9rem;
    padding: 0 0.9rem 0.3rem;
    border-radius: 1rem 1rem 0 0;
    box-shadow: 0 -0.5rem 1.5rem var(--night);
  }

  .controls :global([role="tablist"]) { gap: 0; margin: 0; }
  .controls :global([role="tab"]) { flex: auto; justify-content: center; min-height: 2.25rem; padding: 0 0.2rem; font-size: 0.85rem; }

  /* The parts are all one height, so that the tabs stay under her finger. Only her plans add to it. */
  .part { display: flex; align-items: center; gap: 0.5rem; min-height: 4.6rem; margin: 0; padding: 0; }
  .part > :global(*) { flex: 1; min-width: 0; }
  .part h2 { display: none; }
  .bars { height: 1.2rem; }
  .control { gap: 0; }

  .ideal { display: grid; grid-template: "moods moods" "forgive units" / 1fr auto; align-items: center; gap: 0.35rem; }
  .ideal header { grid-area: units; }
  .moods { grid-area: moods; gap: 0.2rem; }
  .moods button { flex: auto; padding-inline: 0.2rem; font-size: min(0.78rem, 3.6vw); }
  .forgive { grid-area: forgive; }
  .forgive label { padding-block: 0.3rem; }

  .limits { display: grid; grid-template-columns: 4fr 5fr; gap: 0 1rem; font-size: 0.85rem; white-space: nowrap; }
  .limits .control { grid-template-columns: minmax(0, 1fr); min-width: 0; align-content: start; }
  .stay small, .forgive small { display: none; }
}

/* Here the strip would leave no room for a ribbon and its card. */
@media (height < 21rem) {
  .controls { position: static; }
}
