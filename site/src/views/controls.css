.controls { position: relative; display: flex; align-items: center; gap: 8px; }
.play { min-width: 6.5em; }
.day { min-width: 5.5em; font-variant-numeric: tabular-nums; white-space: nowrap; }

/* The message floats by the day, so that nothing moves when it comes. */
.waiting { position: absolute; z-index: 2; top: 100%; right: 0; pointer-events: none; }

.waiting span {
  display: block;
  margin-block: 4px;
  padding: 4px 10px;
  border: 1px solid var(--primary);
  border-radius: var(--radius);
  background: var(--popover);
  white-space: nowrap;
}

@media (width >= 1250px) {
  .waiting { top: 0; right: auto; left: 100%; }
}

/* On a phone, the controls stay under the thumb while the page scrolls. */
@media (width < 600px) {
  .controls {
    position: fixed;
    z-index: 2;
    inset: auto 0 0;
    justify-content: space-between;
    gap: 2px;
    padding: 8px 12px;
    border-top: 1px solid var(--border);
    background: var(--card);
  }

  .segmented button { min-width: 0; padding-inline: 8px; }
  .day { display: none; }
  .waiting { top: auto; right: 12px; bottom: 100%; }
}
