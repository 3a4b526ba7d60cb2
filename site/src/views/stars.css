.band { fill: none; stroke: #161d45; }
.stave { fill: none; stroke: #8f9be0; stroke-opacity: 0.08; }
.stave.keynote, .border { stroke: #8f9be0; stroke-opacity: 0.22; }
.rim { fill: none; stroke: var(--primary); stroke-opacity: 0.4; }
.star { fill: #b9c6ff; }

text {
  fill: var(--muted-foreground);
  font: 12px var(--font-heading);
  letter-spacing: 0.22em;
  text-transform: uppercase;
  text-anchor: middle;
  dominant-baseline: central;
}

text.tight { letter-spacing: 0; }

/* This query has to match `is_small` in orrery.stet, which enlarges the planets' names. */
@media (width < 600px), (pointer: coarse) and (height < 600px) {
  text { font-size: 18px; letter-spacing: 0.08em; }
  text.tight { font-size: 14px; }
}
