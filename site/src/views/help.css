h2 { color: var(--primary); font-size: 22px; font-weight: 400; outline: none; }
