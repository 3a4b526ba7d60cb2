.panel { padding: 6px 0 0; }
