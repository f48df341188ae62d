.add { display: flex; flex-flow: row wrap; align-items: end; gap: 0.5rem 0.75rem; max-width: 48rem; margin-bottom: 1rem; }
.add label { flex: 1 1 7rem; }
.add label:first-child { flex: 2 1 13rem; }
.add button { align-self: end; }
.danger { margin: 0; }
.add .danger { flex-basis: 100%; }
