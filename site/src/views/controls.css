.controls { display: flex; align-items: center; gap: 8px; }
.play { min-width: 6.5em; }
.day { min-width: 5.5em; font-variant-numeric: tabular-nums; white-space: nowrap; }

/* On a phone, the controls stay under the thumb while the page scrolls. */
@media (width < 600px) {
  .controls {
    position: fixed;
    z-index: 2;
    inset: auto 0 0;
    justify-content: space-between;
    gap: 2px;
    padding: 8px 12px;
    border-top: 1px solid var(--border);
    background: var(--card);
  }

  .segmented button { min-width: 0; padding-inline: 8px; }
  .day { display: none; }
}
