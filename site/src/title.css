h1 { font-size: 1.6rem; font-weight: 400; line-height: 1.05; }
h1 em { display: block; color: #bfeaff; font-size: 2.6rem; font-weight: 700; }

.contracts { display: grid; gap: 8px; }

.offer {
  display: grid;
  grid-template-columns: 1fr auto;
  gap: 0 8px;
  padding: 10px 14px;
  border: 1px solid rgb(255 255 255 / 0.16);
  border-radius: 10px;
  text-align: left;
}

.record { display: flex; align-items: center; gap: 8px; }
.best { color: var(--gold); font-size: 0.8rem; }
.offer small { grid-column: 1 / -1; }
.offer:hover { background: rgb(255 255 255 / 0.06); }
.offer[aria-pressed="true"] { border-color: var(--gold); background: rgb(255 201 77 / 0.12); }

.brief { min-height: 3em; font-style: italic; }

@media (max-height: 520px) {
  .page { gap: 10px; padding: 16px; }
  h1, h1 em { display: inline; font-size: 1.5rem; }
  h1 + p { display: none; }
  .offer { padding-block: 4px; }
}
