.toolbar { display: flex; align-items: center; gap: 2px; margin-left: auto; }
