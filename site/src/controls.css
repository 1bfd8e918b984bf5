.controls { grid-area: controls; display: grid; grid-template-columns: minmax(0, 1fr); gap: 1.1rem; }
section { display: grid; gap: 0.8rem; }

/* If her plans make the panel taller than the window, it scrolls until the last is in sight. */
@media (min-height: 46rem) {
  .controls { position: sticky; top: min(1rem, 100dvh - var(--controls-height) - 1rem); }
}

/* On a phone, the controls are a strip along the bottom, so that she can watch the days bloom as she drags. */
@media (max-width: 56rem) {
  .controls {
    position: sticky;
    top: auto;
    bottom: 0;
    z-index: 5;
    order: 1;
    gap: 0.25rem;
    margin-inline: -0.9rem;
    padding: 0 0.9rem 0.3rem;
    border-radius: 1rem 1rem 0 0;
    box-shadow: 0 -0.5rem 1.5rem var(--night);
  }
}

/* Here the strip would leave no room for a ribbon and its card. */
@media (height < 21rem) {
  .controls { position: static; }
}
