.orders { display: grid; gap: 4px; margin: 0; padding: 0; list-style: none; outline: none; }

li, .new {
  display: grid;
  grid-template-columns: 22px minmax(0, 1fr) minmax(50px, 17%) 76px 36px;
  align-items: center;
  gap: 2px 4px;
  margin: 0;
}

.now { grid-column: span 2; }

/* An order has the same numbered pin on the chart. */
.pin {
  border-radius: 50%;
  background: var(--gold);
  color: #1b2430;
  font-size: 0.8rem;
  line-height: 22px;
  text-align: center;
}

.unreached { grid-column: 2 / -1; color: #ff9d8c; }
li:has(.unreached) .pin { background: #a3bccd; }

.new { grid-template-columns: 54px minmax(0, 1fr) minmax(50px, 17%) 76px 36px; align-items: end; scroll-margin: 4px; }
label { gap: 0; color: #a3bccd; font-size: 0.75rem; font-weight: 400; }

input, select {
  width: 100%;
  min-width: 0;
  padding-inline: 6px 0;
  font-size: 1rem;
  font-variant-numeric: tabular-nums;
}

button { align-self: end; width: 36px; min-width: 0; padding-inline: 0; }
.hint { margin: 0; color: #a3bccd; font-size: 0.8rem; line-height: 1.3; }
