.controls {
  bottom: var(--edge);
  left: 50%;
  translate: -50%;
  display: flex;
  align-items: center;
  gap: 6px;
  padding: 8px 10px 8px 16px;
  white-space: nowrap;

  /* Otherwise the browser would take two fingers on the bar for a pinch. */
  touch-action: none;
}

.course {
  display: grid;
  margin: 0 10px 0 0;
  line-height: 1.15;
  font-variant-numeric: tabular-nums;
}

span :global(svg) { display: block; }
.segmented { background: rgb(255 255 255 / 0.08); }

button[aria-pressed="true"] {
  background: var(--gold);
  color: #1b2430;
}

.segmented button { color: #dbe8f0; }
.segmented button[aria-pressed="true"] { color: #1b2430; }

@media (max-width: 700px), (max-height: 520px) {
  .controls { gap: 0; padding: 6px 4px 6px 10px; }
  .course { margin-right: 6px; }
}

/* On a narrow phone, the eight buttons have equal shares of what room there is. */
@media (max-width: 500px) {
  .controls { width: calc(100vw - 8px); padding-inline: 6px 2px; font-size: 0.875rem; }
  .course { margin-right: 4px; }
  .course small { font-size: 0.7rem; }
  .segmented { flex: 3; }
  .controls button { flex: 1; width: auto; min-width: 0; padding-inline: 0; font-size: inherit; }
}
