.planner {
  display: grid;
  grid-template: "chart header" auto "chart outcome" auto "chart side" minmax(0, 1fr) / minmax(0, 1fr) 390px;
  gap: 12px 20px;
  width: min(1280px, 100vw - 32px);
  max-width: none;
  height: calc(100dvh - 32px);
  max-height: none;
  padding: 16px;
  border: 1px solid rgb(255 255 255 / 0.14);
  background: #0a1c2e;
}

header { grid-area: header; display: flex; align-items: center; gap: 12px; margin: 0; white-space: nowrap; }
h2 { flex: none; margin: 0; font-family: var(--font-heading); font-size: 1.5rem; }
header small { flex: 1; color: #a3bccd; font-size: 0.875rem; }
.plot { grid-area: chart; }
.outcome { grid-area: outcome; }

/* A refusal has room of its own beneath the list, so it stays in sight and covers nothing. */
.desk { grid-area: side; display: flex; flex-direction: column; gap: 12px; min-height: 0; margin: 0; }
.alert { flex: none; margin: 0; background: #5a1710; color: #fff; }

/* The padding leaves room for a field's focus ring. */
.side { display: flex; flex-direction: column; gap: 12px; margin: -4px; padding: 4px; overflow-y: auto; }

@media (max-width: 900px), (max-height: 520px) {
  .planner {
    grid-template-columns: minmax(0, 1fr) 330px;
    gap: 8px 12px;
    width: 100vw;
    height: 100dvh;
    margin: 0;
    padding: 8px;
    border: 0;
    border-radius: 0;
  }
}

/* The chart stays in sight while the orders scroll beneath it. */
@media (max-width: 900px) and (orientation: portrait) {
  .planner {
    grid-template: "header" auto "outcome" auto "chart" minmax(0, 2fr) "side" minmax(0, 1fr) / minmax(0, 1fr);
  }
}
