.page { max-width: 1900px; margin: 0 auto; padding: 0 20px 16px; }

header { display: flex; flex-wrap: wrap; align-items: center; gap: 8px 24px; padding: 12px 0; }
h1 { margin: 0; font-size: 24px; font-weight: 400; white-space: nowrap; }
h1 em { color: var(--primary); }

main {
  display: grid;
  grid-template-columns: clamp(400px, 100dvh - 132px, 54%) minmax(0, 1fr);
  align-items: start;
  gap: 12px 20px;
}

.desk { display: grid; grid-template-columns: minmax(0, 1fr); gap: 10px; }
.lede { margin: 0; font: 16px/1.35 var(--font-heading); color: var(--muted-foreground); }
.lede em { color: var(--foreground); }
