div { display: flex; flex-wrap: wrap; align-items: center; gap: 6px; }
span { margin-right: 4px; }

button {
  border: 1px solid color-mix(in srgb, var(--hue) 45%, transparent);
  border-radius: 99px;
  background: none;
  color: var(--hue);
}

button:hover { background: var(--accent); }
button[aria-pressed="true"] { background: var(--hue); color: var(--background); }

@media (width < 600px) {
  span { flex-basis: 100%; }
}
