.notices.hidden { display: none; }

/* A notice has no button but its ×. See `report_skip` for the blank one and its key. */
.notices :global(.toast > :is(button:empty, kbd)) { display: none; }

/* On a phone, a skip's notice has to leave the berg and the tug in view. */
@media (max-width: 700px), (max-height: 520px) {
  .notices :global(.toast) { gap: 0; padding: 3px 2px 3px 10px; font-size: 0.8rem; line-height: 1.25; }
  .notices :global(.toast-dismiss) { min-width: 32px; min-height: 32px; }
}

/* Each window fits just one of the four rules below. In a large one, the notices are on the right,
   just above the controls. */
@media (width > 1000px) and (height > 520px) {
  .notices { --toasts-inset: auto var(--edge) calc(var(--above-controls) + 6px) auto; }
}

/* In a narrower one they leave room for the advice there, and on a phone they span the window. */
@media (700px < width <= 1000px) and (height > 520px) {
  .notices { --toasts-inset: auto var(--edge) var(--above-advice) auto; }
}

@media (width <= 700px) and (height > 520px), (width < 480px) {
  .notices { --toasts-inset: auto var(--edge) var(--above-advice) var(--edge); }
}

/* In a low window, the only room is at the top, between the figures and the small chart. In
   charts.css, that chart is then at most 130px wide and 16px from the edge. */
@media (width >= 480px) and (height <= 520px) {
  .notices {
    --chart-room: calc(130px + 16px + 4px);
    --toasts-inset: var(--edge) auto auto var(--beside-figures);
    width: min(336px, 100vw - var(--beside-figures) - var(--chart-room));
  }
}
