.lanes {
  position: relative;
  overflow: hidden;
  border: 1px solid var(--border);
  border-radius: var(--radius);
  background: var(--card);
  user-select: none;
  touch-action: pan-y;
  cursor: ew-resize;
}

svg { display: block; max-width: none; fill: currentColor; }
text { font-size: 11px; }

.ruler { color: var(--muted-foreground); }
.ruler path { stroke: #49538c; }
.lane { position: relative; border-top: 1px solid var(--border); }
.silent svg { opacity: 0.3; }
.hollow { fill: none; stroke: currentColor; }

.pass rect { fill-opacity: 0.15; stroke: currentColor; stroke-opacity: 0.7; stroke-dasharray: 3 3; }
.pass polyline { fill: none; stroke: currentColor; stroke-opacity: 0.55; }

/* This lies over the ruler and all the lanes. */
.passage { position: absolute; inset: 0; width: 1100px; height: 100%; color: var(--starlight); }
.passage rect { fill: var(--background); fill-opacity: 0.62; }
.passage line { stroke: currentColor; stroke-opacity: 0.8; }

/* What has been played fades out toward the names, and its right edge is the playhead. */
.past {
  position: absolute;
  inset: 0 auto 0 0;
  border-right: 1.5px solid var(--primary);
  background: linear-gradient(to right, var(--card) 45%, #10152ee0 65%, transparent);
}

.label { position: absolute; z-index: 1; inset: 0 auto 0 12px; display: grid; align-content: center; }
.label strong { font: 17px var(--font-heading); }
.label small { color: var(--muted-foreground); font-size: 11.5px; font-variant-numeric: tabular-nums; }
.label small.turned { color: inherit; font-weight: 600; }

.legend { display: flex; flex-wrap: wrap; gap: 0 14px; margin: 6px 2px 0; font-size: 12px; }
