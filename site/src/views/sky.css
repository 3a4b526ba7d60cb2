svg { display: block; width: 100%; user-select: none; touch-action: none; }
svg.pointing { cursor: pointer; }

.cursor { pointer-events: none; }
.cursor circle { fill: none; stroke: var(--primary); stroke-width: 1.5; }
.cursor text { fill: var(--primary); font-size: 15px; text-anchor: middle; paint-order: stroke; stroke: var(--background); stroke-width: 4; }

p { display: grid; margin: 4px 0 0; font-size: 13px; text-align: center; }
b { color: var(--foreground); font-weight: 500; }

/* A swipe on the sky never scrolls, so on a phone that's held sideways it leaves room beside it.
   The least width keeps out an upright phone whose keyboard has shortened the window. */
@media (pointer: coarse) and (orientation: landscape) and (width >= 480px) {
  svg { max-width: calc(100svh - 16px); margin-inline: auto; }

  /* The controls lie over the foot of so narrow a window. */
  @media (width < 600px) {
    svg { max-width: calc(100svh - 76px); }
  }
}
