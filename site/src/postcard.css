/* It stays in sight under a long list of ribbons. */
.postcard {
  position: sticky;
  bottom: 0.5rem;
  display: flex;
  align-items: center;
  gap: 0.5rem 1rem;
  padding: 0.4rem 1rem;
  border: 1px solid var(--line);
  border-radius: 1rem;
  background: var(--panel);
}

.message {
  flex: 1;
  display: grid;
  grid-template-columns: minmax(0, 1.3fr) repeat(3, minmax(0, 1fr));
  align-items: center;
  gap: 0.25rem 0.5rem;
  min-height: 2.8rem;
}

/* This leaves room for a note, so that the card doesn't jump from one day to the next. */
.planned { min-height: 3.9rem; row-gap: 0; }

p { display: grid; line-height: 1.3; }
.hint { grid-column: 1 / -1; color: var(--soft-ink); }
.brief { display: none; }
.note { grid-column: 1 / -1; display: block; overflow: hidden; font-size: 0.8rem; text-overflow: ellipsis; white-space: nowrap; }
.perfect { color: var(--gold); }
.spoiler small { color: #ff9d9d; }
b { font-variant-numeric: tabular-nums; }
button { min-width: 9rem; }

strong {
  overflow: hidden;
  font: italic 1.15rem var(--font-heading);
  text-overflow: ellipsis;
  white-space: nowrap;
}

/* Here the controls are a strip along the bottom. */
@media (max-width: 56rem) and (height >= 21rem) {
  .postcard { bottom: calc(var(--controls-height) + 0.5rem); }
}

/* Until it has a day to tell of, it's one slim row that hides little of the ribbons. */
@media (max-width: 56rem) {
  .postcard:has(.hint) { flex-direction: row; align-items: center; gap: 0.5rem; padding-block: 0.25rem; }
  .postcard:has(.hint) .message { min-height: 0; }
  .postcard:has(.hint) button { min-width: 0; }
  .hint { font-size: 0.8rem; }
}

@media (max-width: 40rem) {
  .hint { display: none; }
  .brief { display: grid; }
  .postcard { flex-direction: column; align-items: stretch; padding: 0.5rem 0.75rem; }
  .message { grid-template-columns: repeat(3, minmax(0, 1fr)); min-height: 4rem; }
  .planned { min-height: 4.8rem; }
  .place { grid-column: 1 / -1; display: flex; align-items: baseline; gap: 0.6rem; }
  small { font-size: 0.72rem; white-space: nowrap; }
}

/* This leaves room for a ribbon above a card that has a note. */
@media (height < 26rem) {
  .postcard { row-gap: 0.25rem; padding-block: 0.25rem; }
  @media (width >= 30rem) { .postcard { flex-direction: row; align-items: center; } }
}
