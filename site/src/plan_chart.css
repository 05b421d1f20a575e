figure { display: grid; grid-template-rows: minmax(0, 1fr); min-height: 0; margin: 0; }
.frame { position: relative; }

canvas {
  position: absolute;
  inset: 0;
  width: 100%;
  height: 100%;
  border-radius: 8px;
  background: #dcc392;
  touch-action: none;
}

/* The zoom's buttons are off the chart, since the berg may lie in any corner of it. */
.dials { position: relative; }
.dials :global(.zoomable-buttons) { inset: auto 0 2px auto; }

label { display: flex; align-items: center; gap: 12px; padding-right: 116px; font-weight: 400; }
label span { display: grid; flex: none; width: 6.5em; padding-top: 4px; font-variant-numeric: tabular-nums; line-height: 1.2; white-space: nowrap; }
input { flex: 1; min-width: 0; height: 40px; }

/* There's no room for the slider between the hour and the buttons, so it goes above them. */
@media (max-width: 900px) {
  label { flex-direction: column-reverse; align-items: stretch; gap: 0; padding-right: 0; }
  label span { padding-top: 0; }
  input { flex: none; height: 32px; min-height: 0; }
}

@media (max-height: 520px) {
  .wide-only { display: none; }
}
