.controls { grid-area: controls; display: grid; gap: 1.1rem; }
section { display: grid; gap: 0.8rem; }

.moods { display: flex; flex-wrap: wrap; gap: 0.35rem; }
.moods button { border-radius: 1rem; }

.control { display: grid; gap: 0.15rem; --tint: var(--gold); }
.control p { display: flex; align-items: baseline; justify-content: space-between; }
.control label { font: inherit; }
.control input { width: 100%; }
.control output { color: var(--tint); font-weight: 600; font-variant-numeric: tabular-nums; }
.warmth { --tint: var(--warmth); }
.wind { --tint: var(--wind); }
.rain { --tint: var(--rain); }

/* The margin is one thumb wide, which lines the bars up with the slider's values. */
.bars { display: flex; align-items: end; gap: 1px; height: 1.6rem; margin-inline: 16px; }
.bars span { flex: 1; border-radius: 2px 2px 0 0; background: var(--line); }
.bars .lit { background: var(--tint); }

/* If her plans make the panel taller than the window, it scrolls until the last is in sight. */
@media (min-height: 46rem) {
  .controls { position: sticky; top: min(1rem, 100dvh - var(--controls-height) - 1rem); }
}

/* On a phone, the controls are a strip along the bottom, so that she can watch the days bloom as she drags. */
@media (max-width: 56rem) {
  .controls {
    position: sticky;
    top: auto;
    bottom: 0;
    z-index: 5;
    order: 1;
    display: flex;
    margin-inline: -0.9rem;
    padding-block: 0.6rem;
    overflow-x: auto;
    border-radius: 1rem 1rem 0 0;
    box-shadow: 0 -0.5rem 1.5rem var(--night);
  }

  section { grid-template-rows: auto auto; grid-auto-flow: column; grid-auto-columns: 15.5rem; gap: 0.3rem 1.4rem; }
  section > h2 { display: none; }
  .control { grid-row: span 2; align-content: center; }
}

/* Here the strip would leave no room for a ribbon and its card. */
@media (height < 21rem) {
  .controls { position: static; }
}
