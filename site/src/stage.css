.stage { grid-area: stage; display: grid; grid-template-columns: minmax(0, 1fr); gap: 0.6rem; }
.stage h2 { font-size: clamp(1.6rem, 3vw, 2.3rem); line-height: 1.15; color: var(--gold); }

canvas { display: block; width: 100%; }

@media (prefers-reduced-motion: reduce) {
  .replay { display: none; }
}
