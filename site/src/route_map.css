.map { flex: 2 1 20rem; min-width: 0; }
canvas { display: block; width: 100%; max-width: 28rem; margin: auto; aspect-ratio: 1; }
