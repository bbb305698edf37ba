.bay-tabs {
  display: grid;
  grid-template-columns: repeat(4, minmax(0, 1fr));
  gap: 0;
  margin: 0;
  padding: 0 2%;
  border: 1px solid var(--border);
  border-top: 0;
  border-radius: 0 0 12px 12px;
  background: var(--card);
  box-shadow: none;
}

.bay-tabs :global([role="tab"]) {
  display: grid;
  align-items: start;
  justify-content: stretch;
  height: auto;
  margin: 0;
  padding: 0.6rem 0.3rem;
  border-radius: 0;
}

.bay-tabs :global([aria-selected="true"]) { background: var(--selected); }
.summary { display: grid; gap: 0.2rem; justify-items: center; color: var(--foreground); }
.belief { font-size: 1.1rem; font-weight: 450; font-variant-numeric: tabular-nums; }

.actual {
  margin-top: -0.2rem;
  color: var(--muted-foreground);
  font-weight: 400;
  font-variant-numeric: tabular-nums;
}

.badges { display: flex; flex-wrap: wrap; justify-content: center; gap: 0.25rem; }

@media (width < 44rem) {
  .bay-tabs { grid-template-columns: 1fr 1fr; padding: 0; }
}
