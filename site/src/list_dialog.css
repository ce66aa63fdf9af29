textarea { min-height: 9rem; max-height: 40vh }
.problems { display: grid; gap: 6px; max-height: 30vh; overflow: auto }
.problems p { margin: 0 }
