.page { max-width: 1900px; margin: 0 auto; padding: 0 20px 16px; }

header { display: flex; flex-wrap: wrap; align-items: center; gap: 8px 16px; padding: 12px 0; }
h1 { margin: 0; font-size: 24px; font-weight: 400; white-space: nowrap; }
h1 em { color: var(--primary); }

main {
  display: grid;
  grid-template-columns: clamp(400px, 100dvh - 132px, 54%) minmax(0, 1fr);
  align-items: start;
  gap: 12px 20px;
}

.desk { display: grid; grid-template-columns: minmax(0, 1fr); gap: 10px; }
.lede { margin: 0; font: 16px/1.35 var(--font-heading); color: var(--muted-foreground); }
.lede em { color: var(--foreground); }

@media (width >= 900px) {
  .chart { position: sticky; top: 8px; }
}

/* In one column, the sky comes between the opening words and the score. */
@media (width < 900px) {
  .page { max-width: 720px; padding-inline: 12px; }
  header { gap: 6px 12px; }
  main { grid-template-columns: minmax(0, 1fr); }
  .desk { display: contents; }
  .lede { order: -1; font-size: 15px; }
}

@media (width < 600px) {
  .page { padding-bottom: 76px; }
}
