.toolbar { display: flex; align-items: center; gap: 2px; margin-left: auto; }
.piece { display: grid; padding: 3px 0; text-align: start; }
.set-aside { display: grid; grid-template-columns: 1fr 44px; }

@media (width < 600px) {
  .toolbar { flex: 1; justify-content: space-between; margin-inline: -8px; }
}
