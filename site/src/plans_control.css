.plans { display: grid; grid-template-columns: minmax(0, 1fr) auto; align-items: center; gap: 0.5rem; }
.home { grid-template-columns: auto minmax(0, 1fr); align-items: center; gap: 0.5rem; font: inherit; }
.home select { width: 100%; min-width: 0; text-overflow: ellipsis; }
