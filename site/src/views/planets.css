ul { margin: 0; padding: 0; list-style: none; outline: none; container-type: inline-size; }

li {
  display: grid;
  grid-template-columns: 4em minmax(0, 1fr) 8.6em 8.4em 30px 30px;
  align-items: center;
  gap: 0 8px;
  padding: 4px 0;
}

strong { color: var(--hue); font: 17px var(--font-heading); }
small { font-size: 12px; white-space: nowrap; font-variant-numeric: tabular-nums; }
li input { width: 100%; accent-color: var(--hue); --primary: var(--hue); }
select { min-height: 30px; height: 30px; padding-block: 0; font-size: 13px; }
.home { color: var(--hue); text-align: center; }

footer { display: flex; align-items: center; gap: 12px; margin-top: 6px; }
footer button { flex: none; }
footer small, .glare-switch small { white-space: normal; }

.glare-switch { display: flex; align-items: center; gap: 12px; }
.glare-switch label { flex: none; padding-block: 10px; }

@container (width < 500px) {
  li { grid-template-columns: 4em minmax(0, 1fr) 8.4em 30px 30px; padding: 8px 0; }
  strong { grid-column: 1 / 3; }
  li input { grid-area: 2 / 3 / 3 / 6; }
  li small { grid-area: 2 / 1 / 3 / 3; }
}
