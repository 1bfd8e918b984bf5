.plans { display: flex; flex-wrap: wrap; align-items: center; gap: 0.5rem; }
.home { flex: 1 1 10rem; min-width: 0; display: flex; align-items: center; gap: 0.5rem; font: inherit; }
.home select { width: 100%; min-width: 0; text-overflow: ellipsis; }

ul { width: 100%; display: grid; gap: 0.25rem; margin: 0; padding: 0; list-style: none; }

li {
  display: flex;
  align-items: center;
  justify-content: space-between;
  margin: 0;
  padding-inline-start: 0.6rem;
  border-radius: 0.5rem;
  background: var(--night);
}

li p { display: grid; padding-block: 0.2rem; font-size: 0.88rem; line-height: 1.25; overflow-wrap: anywhere; }
.idle { color: var(--soft-ink); }
.idle b { color: var(--warmth); }

/* In a phone's strip, the list takes only the room that the ribbons can spare. Each height cuts a row, to show that there are more. */
@media (max-width: 56rem) {
  .plans { row-gap: 0.25rem; }
  ul { max-height: 7rem; overflow-y: auto; }
  @media (height < 40rem) { ul { max-height: 4.2rem; } }
  @media (height < 26rem) { ul { max-height: 2.2rem; } }
}
