.stage { grid-area: stage; display: grid; grid-template-columns: minmax(0, 1fr); gap: 0.6rem; }
.stage h2 { font-size: clamp(1.6rem, 3vw, 2.3rem); line-height: 1.15; color: var(--gold); }
.offer { justify-self: start; }

/* The card sticks only within this, so it never rides up over the headline. */
.days { display: flex; flex-direction: column; gap: inherit; }

canvas { display: block; width: 100%; cursor: crosshair; touch-action: pan-y pinch-zoom; }

.legend {
  display: flex;
  flex-wrap: wrap;
  justify-content: center;
  gap: 0.2rem 1.25rem;
  padding: 0;
  color: var(--soft-ink);
  font-size: 0.78rem;
}

.legend li { display: flex; align-items: center; gap: 0.35rem; margin: 0; }
.petal { color: var(--ink); }
.thread { color: var(--gold); }
.warmth { color: var(--warmth); }
.rain { color: var(--rain); }
.legend span { width: 1.2rem; height: 0.9rem; }
.hole { background: conic-gradient(at 2px 2px, transparent 75%, #f0f0f0 0) 2px 1px / 6px 5px; }
.held { border: solid var(--ink); border-width: 3px 1px; border-radius: 2px; }

.barred {
  border: 1px solid #ff6b6b;
  background: repeating-linear-gradient(135deg, #ff6b6b 0 1px, transparent 1px 5px);
}

@media (prefers-reduced-motion: reduce) {
  .replay { display: none; }
}
