.controls {
  display: flex;
  flex-wrap: wrap;
  align-items: center;
  justify-content: center;
  gap: 0.6rem 1.75rem;
  padding: 0.7rem 1.25rem;
  background: var(--card);
  border-bottom: 1px solid var(--border);
}

.group { display: flex; flex-wrap: wrap; align-items: center; justify-content: center; gap: 0.35rem }
.caption { margin-right: 0.25rem; color: var(--muted-foreground) }
.lift { min-width: 5.75rem; margin-left: 0.75rem }
.ghost[aria-pressed="true"] { color: var(--primary-foreground); background: var(--primary) }
