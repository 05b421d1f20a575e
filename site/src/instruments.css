.berg {
  top: var(--edge);
  left: var(--edge);
  width: var(--figures-width);
  padding: 12px 16px;
  pointer-events: none;
}

header {
  display: flex;
  justify-content: space-between;
  align-items: baseline;
  gap: 8px;
  white-space: nowrap;
  font-variant-numeric: tabular-nums;
}

h1 { margin: 0; font-size: 1.05rem; }

.stability {
  display: flex;
  align-items: center;
  gap: 10px;
  margin-top: 10px;
  padding-top: 10px;
  border-top: 1px solid rgb(255 255 255 / 0.12);
  color: #8fe8bf;
  font-size: 0.875rem;
}

.stability small { font-size: inherit; }
.stability b { min-width: 2.6em; text-align: right; }
.stability.low { color: #ff9d8c; }
.gauge { flex: 1; height: 6px; border-radius: 3px; background: rgb(255 255 255 / 0.14); }
.gauge span { display: block; height: 100%; border-radius: inherit; background: currentColor; }

.advice {
  left: 50%;
  translate: -50%;
  display: grid;
  width: max-content;
  max-width: calc(100vw - 16px);
  margin: 0;
  text-align: center;
  pointer-events: none;
}

.advice span { font-size: 0.875rem; opacity: 0.85; }
.advice.caution { border-color: var(--gold); }
.advice.caution b { color: var(--gold); }
.advice.alarm { border-color: #ff9d8c; background: rgb(150 32 24 / 0.92); }
.advice.urgent { border-color: #fff; background: var(--gold); color: #1c1400; box-shadow: 0 0 0 3px #fff; }
.advice.urgent b { font-size: 1.15em; line-height: 1.3; text-wrap: balance; }

@media (max-width: 700px), (max-height: 520px) {
  .berg { padding: 8px 12px; }
  h1 { font-size: 0.875rem; }

  /* The bar shows the losses well enough, and the sea ahead needs the room. */
  .berg :global(.loss) { display: none; }
  .stability { margin-top: 4px; padding-top: 4px; font-size: 0.75rem; }
  .advice span { font-size: 0.8rem; }
}

/* The advice is centered at the top if there's room between the other two panels, and otherwise
   just above the controls. */
@media (width > 1000px) {
  .advice { top: var(--edge); padding: 8px 20px; }
}

@media (width <= 1000px) {
  .advice { bottom: var(--above-controls); padding: 6px 14px; }
}

/* In a window that's wide for its height, it would cover the tow in either place, so it goes under
   the figures. The camera keeps the tow within 40dvh of the middle, and the advice stops short of
   that. */
@media (min-width: 701px) and (max-height: 520px),
  (568px <= width <= 1000px) and (min-height: 320px) and (min-aspect-ratio: 3 / 2) {
  .advice {
    inset: var(--under-figures) auto auto var(--edge);
    translate: none;
    width: min(var(--figures-width), 50vw - 40dvh - var(--edge) - 4px);
    padding-inline: 12px;
    text-align: left;
  }

  /* On the smallest phones it only just fits above the controls. */
  @media (max-width: 700px), (max-height: 360px) {
    .advice { padding: 4px 8px; font-size: 0.8rem; line-height: 1.2; }
    .advice span { font-size: 0.75rem; }
    .advice.urgent b { font-size: 1.05em; line-height: inherit; }
  }
}
