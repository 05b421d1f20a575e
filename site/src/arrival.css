.spread { animation: appear 0.9s ease-out; }

@keyframes appear {
  from { opacity: 0; }
}

header { display: flex; justify-content: space-between; align-items: center; font-size: 1.5rem; }
h1 { font-size: 2rem; }
.row :global(button) { flex: 1; }
#next-star { color: var(--gold); }

figcaption { margin: 8px 0 0; color: #c5d7e3; font-size: 0.75rem; text-align: center; }
figcaption b { margin-left: 6px; color: #ff8f7d; }
