ul { margin: 0; padding: 0; list-style: none; }
li { display: flex; flex-wrap: wrap; align-items: center; gap: 4px; padding: 6px 0; }
li + li { border-top: 1px solid var(--muted); }
div { flex: 1 1 15em; line-height: 1.3; }
p { margin: 0; }
strong { color: var(--hue); font: 17px var(--font-heading); }
b { color: var(--starlight); font-weight: 600; word-spacing: 0.2em; }
button[aria-pressed="true"] { background: var(--hue); color: var(--background); }

@media (width < 600px), (900px <= width < 1100px) {
  div { flex-basis: 100%; }
}
