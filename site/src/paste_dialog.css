.paste { width: 44rem; max-width: calc(100vw - 1.5rem); }
h2 { font-size: 1.5rem; }
.example { margin-inline-end: auto; }
code { white-space: nowrap; }

.files { display: grid; grid-template-columns: minmax(0, 1fr); gap: 0.5rem; }

textarea {
  field-sizing: fixed;
  width: 100%;
  height: min(13rem, 32vw);
  font-family: ui-monospace, monospace;
  white-space: pre;
}

.verdict { display: grid; align-content: start; min-height: 2.8rem; overflow-wrap: anywhere; }
.towns { display: flex; flex-wrap: wrap; gap: 0.25rem; margin: 0.25rem 0; padding: 0; list-style: none; }
.towns li { margin: 0; padding: 0 0.6rem; border-radius: 1rem; background: var(--line); font-size: 0.85rem; }
