aside { display: grid; grid-template-columns: repeat(auto-fit, minmax(min(16rem, 100%), 1fr)); align-items: start; gap: 0.85rem; }
li { display: flex; align-items: center; gap: 0.5rem; }
.sailor small { white-space: normal; }
