.orbit { fill: none; stroke: #8f9be0; stroke-opacity: 0.35; stroke-dasharray: 1.5 4; }
.trail { fill: none; stroke: currentColor; stroke-width: 1.5; }
.beam { stroke: currentColor; stroke-opacity: 0.4; }
.needle { stroke: currentColor; stroke-width: 2.5; stroke-linecap: round; }
.halo { fill: currentColor; fill-opacity: 0.16; }
.halo.home { stroke: currentColor; stroke-width: 1.5; }

text {
  fill: currentColor;
  text-anchor: middle;
  dominant-baseline: central;
  paint-order: stroke;
  stroke: #0d1230;
  stroke-width: 3;
}

.beams { transition: opacity 0.3s; }
.beams.gliding { opacity: 0; transition: none; }

@media (prefers-reduced-motion: reduce) {
  .system { transform: none; }
  .beams.gliding { opacity: 1; }
}
