/* It fills the row's height and the gap between its buttons, so that a near miss moves no row. */
.row-buttons { display: flex; flex: none; align-items: center; align-self: stretch; gap: inherit; }
