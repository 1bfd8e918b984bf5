.moods { display: flex; flex-wrap: wrap; gap: 0.35rem; }
.moods button { border-radius: 1rem; }

.forgive { display: grid; gap: 0.15rem; }
.forgive label { font: inherit; }

/* In the strip. */
@media (max-width: 56rem) {
  header { grid-area: units; }
  h2, .forgive small { display: none; }
  .moods { grid-area: moods; gap: 0.2rem; }
  .moods button { flex: auto; padding-inline: 0.2rem; font-size: min(0.78rem, 3.6vw); }
  .forgive { grid-area: forgive; }
  .forgive label { padding-block: 0.3rem; }
}
