.notice { margin: 0 0 10px; padding: 8px 12px; border-radius: var(--radius); background: var(--muted); }
