.control { display: grid; gap: 0.15rem; --tint: var(--gold); }
.control p { display: flex; align-items: baseline; justify-content: space-between; }
.control label { font: inherit; }
.control input { width: 100%; }
.control output { color: var(--tint); font-weight: 600; font-variant-numeric: tabular-nums; }
.warmth { --tint: var(--warmth); }
.wind { --tint: var(--wind); }
.rain { --tint: var(--rain); }

/* In the strip. */
@media (max-width: 56rem) {
  .control { gap: 0; }
  .moves, .stay { grid-template-columns: minmax(0, 1fr); min-width: 0; align-content: start; }
  .stay small { display: none; }
}
