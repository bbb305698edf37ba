.experiment {
  display: grid;
  grid-template-columns: 1fr auto;
  gap: 0;
  width: 100%;
  padding: 0.5rem 0.25rem;
  border-top: 1px solid var(--border);
  border-radius: 0;
  text-align: left;
}

.experiment:hover { background: var(--selected); }
b { color: var(--primary-text); }
small, span { color: var(--muted-foreground); }
span { grid-column: 1 / -1; }
