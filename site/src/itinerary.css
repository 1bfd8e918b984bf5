.itinerary {
  --background: var(--panel);
  --card: var(--panel);
  --border: var(--line);
  --muted: #232850;
  --muted-foreground: var(--soft-ink);
  flex: 3 1 26rem;
  min-width: 0;
}

.town { font: italic 1.05rem var(--font-heading); }

.share {
  display: inline-flex;
  width: 4rem;
  height: 0.4rem;
  margin-inline-start: 0.6rem;
  overflow: hidden;
  border-radius: 1rem;
  background: var(--line);
  vertical-align: middle;
}

@media (max-width: 40rem) {
  .share { display: none; }
}
