.unread { display: flex; flex-wrap: wrap; align-items: center; gap: 0.5rem 1rem; margin-block-end: 1rem; }
.unread p { flex: 1 1 24rem; margin: 0; }
