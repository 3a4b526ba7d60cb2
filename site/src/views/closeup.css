.closeup { display: flex; flex-wrap: wrap; align-items: start; gap: 12px; padding-top: 4px; }
.choices { flex: 1 1 150px; display: flex; flex-wrap: wrap; align-items: end; gap: 10px; }
.choices > * { flex: 1 1 150px; min-width: 0; }
select { width: 100%; font-size: 13px; }

.cells { flex: 20 1 320px; container-type: inline-size; }
.cells > div { display: grid; grid-template-columns: repeat(var(--columns), minmax(0, 64px)); gap: 8px 2px; }
.column { display: grid; grid-auto-rows: 17px; gap: 1px; }
small { color: var(--muted-foreground); font-size: 10.5px; line-height: 1; place-self: center; }

input {
  all: unset;
  border-radius: 3px;
  background: #161d45;
  cursor: pointer;
}

input::before, input::after { content: none; }
input:hover { background-color: #2c3670; }
input:focus-visible { outline: 2px solid var(--primary); }
input:checked { background-image: radial-gradient(circle, var(--starlight) 4.5px, #f0cf8a40 5.5px, transparent 10px); }
input.rest:not(:hover) { background-color: var(--card); }
input.rest:checked { background-image: radial-gradient(circle, var(--input) 2px, transparent 3px); }

@container (width < 380px) {
  .cells > div { grid-template-columns: repeat(var(--folded-columns), minmax(0, 64px)); }
}

@container (width >= 380px) {
  .again { display: none; }
}

@media (pointer: coarse) {
  .column { grid-auto-rows: 28px; }
}

/* A high-contrast theme would drop the backgrounds, so these are drawn in its own colors. */
@media (forced-colors: active) {
  input { forced-color-adjust: none; border: 1px solid CanvasText; }
  input, input:hover, input.rest:not(:hover) { background-color: Canvas; }
  input:hover { border-color: Highlight; }
  input:focus-visible { outline: 3px solid Highlight; }
  input:checked { background-image: radial-gradient(circle, CanvasText 5px, transparent 6px); }
  input.rest:checked { background-image: radial-gradient(circle, CanvasText 2.5px, transparent 3.5px); }
}
