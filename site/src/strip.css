.tabs { gap: 0; margin: 0; }
.tabs :global([role="tab"]) { flex: auto; justify-content: center; min-height: 2.25rem; padding: 0 0.2rem; font-size: 0.85rem; }

/* The parts are all one height, so that the tabs stay under her finger. Only her plans add to it. */
.part { display: flex; align-items: center; gap: 0.5rem; min-height: 4.6rem; margin: 0; padding: 0; }
.part > :global(*) { flex: 1; min-width: 0; }

.ideal { display: grid; grid-template: "moods moods" "forgive units" / 1fr auto; align-items: center; gap: 0.35rem; }
.limits { display: grid; grid-template-columns: 4fr 5fr; gap: 0 1rem; font-size: 0.85rem; white-space: nowrap; }
