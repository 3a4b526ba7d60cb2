.controls { display: flex; align-items: center; gap: 8px; }
.play { min-width: 6.5em; }
.day { min-width: 5.5em; font-variant-numeric: tabular-nums; white-space: nowrap; }
