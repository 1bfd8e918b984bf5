.stage { grid-area: stage; display: grid; grid-template-columns: minmax(0, 1fr); gap: 0.6rem; }
.stage h2 { font-size: clamp(1.6rem, 3vw, 2.3rem); line-height: 1.15; color: var(--gold); }
.offer { justify-self: start; }

/* The card sticks only within this, so it never rides up over the headline. */
.days { display: flex; flex-direction: column; gap: inherit; }

canvas { display: block; width: 100%; cursor: crosshair; touch-action: pan-y pinch-zoom; }

.legend {
  display: flex;
  flex-wrap: wrap;
  justify-content: center;
  gap: 0.2rem 1.25rem;
  padding: 0;
  color: var(--soft-ink);
  font-size: 0.78rem;
}

.legend li { display: flex; align-items: center; gap: 0.35rem; margin: 0; }
.petal { color: var(--ink); }
.thread { color: var(--gold); }
.warmth { color: var(--warmth); }
.rain { color: var(--rain); }
.hole { width: 1.2rem; height: 0.8rem; border-inline: 0.45rem solid #454d8c; }

@media (prefers-reduced-motion: reduce) {
  .replay { display: none; }
}
