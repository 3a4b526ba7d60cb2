form { display: flex; flex-flow: row wrap; align-items: end; gap: 8px; margin-top: 4px; }
label { flex: 1 1 5em; max-width: 9em; margin: 0; }
form button { align-self: end; }
input { width: 100%; min-width: 0; font-variant-numeric: tabular-nums; }
p { margin: 8px 0 0; }
.refusal:empty { margin: 0; }
