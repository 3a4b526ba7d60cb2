.row { margin-top: 10px; }

/* This floats, so that it's in sight from any tab and nothing moves when it comes. */
.saving div {
  position: fixed;
  z-index: 3;
  bottom: 16px;
  left: 16px;
  display: flex;
  align-items: center;
  gap: 12px;
  padding: 10px 14px;
  border: 1px solid var(--primary);
  border-radius: var(--radius);
  background: var(--popover);
}

label { flex: 1; margin: 0; }
progress { width: 100%; min-width: 12em; }

/* In one column it lies over the tabs, so the page gets room to scroll clear of it. */
@media (width < 900px) {
  .saving:has(div) { height: 60px; }
}

@media (width < 600px) {
  .saving div { inset: auto 12px 68px; }
}
