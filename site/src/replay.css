.replay-controls { display: flex; flex-wrap: wrap; gap: 0.5rem; align-items: center }
.replay-controls input { flex: 1 1 4rem; min-width: 0 }
.replay-controls span { min-width: 6.5rem; text-align: end }
