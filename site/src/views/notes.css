.note { fill: var(--starlight); stroke: var(--primary); stroke-opacity: 0.22; stroke-width: 5; }
.tie { stroke: var(--starlight); stroke-opacity: 0.3; }

.stretch { fill: currentColor; stroke: currentColor; stroke-dasharray: 4 4; fill-opacity: 0.13; stroke-opacity: 0.5; transition: fill-opacity 0.3s; }
.stretch.under-way { fill-opacity: 0.34; stroke-opacity: 1; }

.ripple { fill: currentColor; stroke: currentColor; }

@media (prefers-reduced-motion: reduce) {
  .ripple circle:first-child { display: none; }
}
