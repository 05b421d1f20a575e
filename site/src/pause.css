.pause {
  display: grid;
  grid-template-columns: 1fr minmax(200px, min(340px, 42vh));
  align-items: start;
  gap: 28px;
  width: min(820px, 100vw - 16px);
  max-width: none;
  border: 1px solid rgb(255 255 255 / 0.14);
  background: #0a1c2e;
}

.help { display: grid; gap: 16px; }
h2 { margin: 0; font-family: var(--font-heading); font-size: 1.8rem; }
ul { display: grid; gap: 8px; margin: 0; padding: 0; list-style: none; color: #c5d7e3; }
li b { color: #fff; }
figure { margin: 0; }

@media (max-width: 700px) {
  .pause { grid-template-columns: 1fr; gap: 16px; }
}
