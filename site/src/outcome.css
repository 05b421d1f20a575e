p { display: grid; margin: 0; font-variant-numeric: tabular-nums; line-height: 1.3; }
p span { color: #c5d7e3; }
p b { font-size: 1.3rem; }

ul { display: grid; gap: 4px; margin: 0; padding: 0; list-style: none; color: #ff9d8c; }
.clear { color: #8fe8bf; }

@media (max-width: 900px), (max-height: 520px) {
  p b { font-size: 1.1rem; }
}
