.week-end { margin-bottom: 1rem; border-color: var(--ring); background: var(--selected); }
