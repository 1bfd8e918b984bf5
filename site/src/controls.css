.controls { grid-area: controls; display: grid; gap: 1.4rem; }
section { display: grid; gap: 0.9rem; }

.moods { display: flex; flex-wrap: wrap; gap: 0.35rem; }
.moods button { border: 1px solid var(--line); border-radius: 1rem; }

.control { display: grid; gap: 0.15rem; --tint: var(--gold); }
.control p { display: flex; align-items: baseline; justify-content: space-between; }
.control label { font: inherit; }
.control input { width: 100%; }
.control output { color: var(--tint); font-weight: 600; font-variant-numeric: tabular-nums; }
.warmth { --tint: var(--warmth); }
.wind { --tint: var(--wind); }
.rain { --tint: var(--rain); }

/* The margin is one thumb wide, which lines the bars up with the slider's values. */
.bars { display: flex; align-items: end; gap: 1px; height: 1.6rem; margin-inline: 16px; }
.bars span { flex: 1; border-radius: 2px 2px 0 0; background: var(--line); }
.bars .lit { background: var(--tint); }
