.itinerary { --border: var(--line); --muted-foreground: var(--soft-ink); flex: 3 1 26rem; min-width: 0; }
.itinerary :global(:is(div, table, thead, tr, th, td)) { min-width: 0; background: none; box-shadow: none; }
header { margin-bottom: 0.5rem; }

.town { font: italic 1.05rem var(--font-heading); }

.share {
  display: inline-flex;
  width: 4rem;
  height: 0.4rem;
  margin-inline-start: 0.6rem;
  overflow: hidden;
  border-radius: 1rem;
  background: var(--line);
  vertical-align: middle;
}

@media (max-width: 40rem) {
  .share { display: none; }
  .itinerary :global(:is(th, td)) { padding-inline: 0.15rem; font-size: 0.8rem; }
}
