.notices.hidden { display: none; }

/* A notice has no button but its ×. See `report_skip` for the blank one and its key. */
.notices :global(.toast > :is(button:empty, kbd)) { display: none; }

/* On a phone, a skip's notice has to leave the berg and the tug in view. */
@media (max-width: 700px), (max-height: 520px) {
  .notices :global(.toast) { gap: 0; padding: 3px 2px 3px 10px; font-size: 0.8rem; line-height: 1.25; }
  .notices :global(.toast-dismiss) { min-width: 32px; min-height: 32px; }
}
