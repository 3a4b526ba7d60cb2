.note { fill: var(--starlight); stroke: var(--primary); stroke-opacity: 0.22; stroke-width: 5; }
