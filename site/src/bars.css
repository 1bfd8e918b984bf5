/* The margin is one thumb wide, which lines the bars up with the slider's values. */
.bars { display: flex; align-items: end; gap: 1px; height: 1.6rem; margin-inline: 16px; }
.bars span { flex: 1; border-radius: 2px 2px 0 0; background: var(--line); }
.bars .lit { background: var(--tint); }

/* In the strip. */
@media (max-width: 56rem) {
  .bars { height: 1.2rem; }
}
