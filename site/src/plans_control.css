.plans { display: grid; grid-template-columns: minmax(0, 1fr) auto; align-items: center; gap: 0.5rem; }
.home { display: flex; align-items: center; gap: 0.5rem; font: inherit; }
.home select { width: 100%; min-width: 0; text-overflow: ellipsis; }

ul { grid-column: 1 / -1; display: grid; gap: 0.25rem; margin: 0; padding: 0; list-style: none; }

li {
  display: flex;
  align-items: center;
  justify-content: space-between;
  margin: 0;
  padding-inline-start: 0.6rem;
  border-radius: 0.5rem;
  background: var(--night);
}

li p { display: grid; padding-block: 0.2rem; font-size: 0.88rem; line-height: 1.25; overflow-wrap: anywhere; }
.idle { color: var(--soft-ink); }
.idle b { color: var(--warmth); }
