@import "stet/look";

@palette { color: #f4c86a; gray: cool }

:root {
  --radius: 12px;
  --font-heading: "Iowan Old Style", "Palatino Linotype", Palatino, Georgia, "Liberation Serif", serif;
  --night: #10132b;
  --panel: #191d3c;
  --line: #2e345e;
  --ink: #f3efe6;
  --soft-ink: #a9afd3;
  --gold: #f4c86a;
  --warmth: #ffab87;
  --wind: #8fe0c4;
  --rain: #8dbcff;
  background: var(--night);
}

body {
  color: var(--ink);
  background: radial-gradient(70rem 34rem at 78% -8rem, #3a2a58, transparent) no-repeat var(--night);
}

h1, h2, p { margin: 0; }
h1, h2 { font-family: var(--font-heading); font-weight: 400; letter-spacing: 0; }
hgroup p, small { color: var(--soft-ink); }
button.small { border: 1px solid var(--line); background: none; }
.segmented button.small { border: 0; }
button.small:hover, button.ghost:hover { background: var(--line); }
.segmented, select, code, textarea { background-color: var(--night); }
dialog { background: var(--panel); }
button.primary, button.small[aria-pressed="true"] { background: var(--gold); color: var(--night); }

.page { background: none; max-width: 100rem; margin: auto; padding: 1rem 1.5rem 2.5rem; }

.page header {
  display: flex;
  align-items: center;
  justify-content: space-between;
  gap: 0.5rem 1rem;
}

.masthead { flex-wrap: wrap; margin-bottom: 1rem; }
.masthead hgroup { display: flex; flex-wrap: wrap; align-items: center; gap: 0 1rem; }
.masthead h1 { display: flex; align-items: center; gap: 0.5rem; font-size: 1.55rem; font-style: italic; }
.masthead h1 svg { color: var(--gold); }

main {
  display: grid;
  grid-template: "controls stage" auto "controls trip" 1fr / 18rem minmax(0, 1fr);
  align-items: start;
  gap: 1.25rem 1.75rem;
}

.panel { padding: 1.1rem; border: 1px solid var(--line); border-radius: 1rem; background: var(--panel); }
.panel h2 { font-size: 1.25rem; }
.trip { grid-area: trip; display: flex; flex-wrap: wrap; align-items: start; gap: 1.25rem; }

@media (max-width: 56rem) {
  .page { padding: 1rem 0.9rem 0; }
  main { display: flex; flex-direction: column; align-items: stretch; }
}
