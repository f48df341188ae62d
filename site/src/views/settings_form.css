form { border-radius: var(--radius); background: var(--card); }
.berths { display: grid; grid-template-columns: repeat(3, minmax(0, 1fr)); align-items: end; gap: 0.75rem; }
.berths input { width: 100%; min-width: 0; }
.danger { margin: 0; }
