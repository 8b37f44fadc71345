/* This is kept low, so that a laptop shows the hand and all three racks at once. */
.cave-title { display: flex; flex-wrap: wrap; gap: 0 1rem; align-items: baseline; margin-block: -0.5rem 0.9rem }
