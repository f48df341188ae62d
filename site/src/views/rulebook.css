.rulebook { display: grid; grid-template-columns: 24rem minmax(0, 1fr); align-items: start; gap: 0.85rem; }
.articles { columns: 20rem; column-gap: 0.85rem; }
.articles > :global(section) { margin-bottom: 0.85rem; break-inside: avoid; }

@media (max-width: 800px) {
  .rulebook { grid-template-columns: minmax(0, 1fr); }
}
