figure { display: grid; grid-template-rows: minmax(0, 1fr); min-height: 0; margin: 0; }
.frame { position: relative; }

canvas {
  position: absolute;
  inset: 0;
  width: 100%;
  height: 100%;
  border-radius: 8px;
  background: #dcc392;
  touch-action: none;
}

label { display: flex; align-items: center; gap: 12px; font-weight: 400; }
label span { display: grid; flex: none; width: 6.5em; padding-top: 4px; font-variant-numeric: tabular-nums; line-height: 1.2; white-space: nowrap; }
input { flex: 1; min-width: 0; height: 40px; }

@media (max-height: 520px) {
  .wide-only { display: none; }
}
