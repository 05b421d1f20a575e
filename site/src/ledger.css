.bar {
  position: relative;
  display: flex;
  height: 12px;
  margin: 10px 0;
}

.bar .kept { border-radius: 3px 0 0 3px; }

/* This marks how much the port has ordered. */
.bar i {
  position: absolute;
  inset-block: -4px;
  width: 3px;
  border-radius: 2px;
  background: var(--gold);
  box-shadow: 0 0 0 1.5px #0a1c2e;
}

.kept { background: #d6f1ff; }
.melted { background: #f0875a; }
.broken { background: #8f86d9; }

.ledger {
  display: grid;
  gap: 2px;
  margin: 0;
  font-size: 0.875rem;
  font-variant-numeric: tabular-nums;
}

.ledger div {
  display: flex;
  justify-content: space-between;
  align-items: baseline;
  gap: 12px;
  white-space: nowrap;
}

dt { color: #a3bccd; font-weight: 400; }
dd { margin: 0; }
dt span { display: inline-block; width: 9px; height: 9px; margin-right: 8px; border-radius: 2px; }
dt .order { width: 3px; margin-inline: 3px 11px; background: var(--gold); }
.lead dd { font-size: 1.3rem; font-weight: 700; }
.short dd { color: #ff9d8c; }
.total { margin-top: 4px; padding-top: 6px; border-top: 1px solid rgb(255 255 255 / 0.2); }
.total dt { padding-left: 17px; }

@media (max-width: 700px), (max-height: 520px) {
  .ledger { gap: 0; font-size: 0.75rem; }
  .lead dd { font-size: 1rem; }
}
