ul {
  display: grid;
  grid-template-columns: repeat(3, minmax(0, 1fr));
  gap: 0.4rem;
  margin: 0;
  padding: 0;
  list-style: none;
}

.voter {
  display: grid;
  justify-items: center;
  align-content: start;
  gap: 0.1rem;
  margin: 0;
  padding: 0.5rem 0.15rem;
  border: 1px solid var(--border);
  border-radius: 8px;
  font-variant-numeric: tabular-nums;
}

h3 { margin: 0; color: var(--success); font: 650 0.85rem var(--font-sans); }
b { font-size: 1.2rem; }
.out { border-color: var(--destructive); background: var(--destructive-soft); }
.out h3 { color: var(--destructive); }
.out .reading { color: var(--muted-foreground); text-decoration: line-through 1px; }

.buttons {
  display: flex;
  flex-wrap: wrap;
  justify-content: center;
  gap: 0.2rem;
  margin-top: 0.35rem;
}

button { padding-inline: 0.4rem; border: 1px solid var(--border); }
.verdict { min-height: 2lh; color: var(--muted-foreground); }
