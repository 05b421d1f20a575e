.inset {
  top: 16px;
  right: 16px;
  width: clamp(100px, 25vh, 210px);
  padding: 6px;
  pointer-events: none;
}

.inset p {
  display: grid;
  margin: 6px 0 2px;
  font-size: 0.875rem;
  font-variant-numeric: tabular-nums;
  line-height: 1.25;
  text-align: center;
  white-space: nowrap;
}

#next-order { padding-top: 4px; border-top: 1px solid rgb(255 255 255 / 0.12); color: var(--gold); white-space: normal; }
#next-order small { font-size: inherit; }

@media (max-width: 700px) {
  .inset { top: 8px; right: 8px; width: min(112px, 100vw - 248px); padding: 4px; border-radius: 10px; }
  .inset p { margin: 2px 0 0; font-size: 0.75rem; }
}

.key {
  display: flex;
  flex-wrap: wrap;
  justify-content: center;
  gap: 0 12px;
  margin: 8px 0 0;
  color: #c5d7e3;
  font-size: 0.75rem;
}

.key i { display: inline-block; width: 9px; height: 9px; margin-right: 5px; border-radius: 50%; }
.cold { background: #9cc8de; }
.warm { background: #ee9a6c; }
.foul { background: #b9a8cf; }
.gale { background: #9aa0a6; }
