ul, ol { margin: 0; padding: 0; list-style: none; font-size: 0.85rem }
li { display: flex; gap: 0.45rem; margin: 0 }

.feats { display: grid; grid-template-columns: repeat(auto-fit, minmax(max(10.5rem, 45%), 1fr)); gap: 0.25rem 0.5rem }
.feats li { align-items: center }
.feats li:has(.count) { grid-column: 1 / -1 }
.count { color: var(--muted-foreground); font-variant-numeric: tabular-nums }
.proviso { margin: 0.35rem 0 0; color: var(--muted-foreground); font-size: 0.85rem }
.done { color: var(--primary) }

.entries {
  height: 7.4rem;
  margin-top: 0.6rem;
  padding: 0.4rem 0.6rem;
  overflow-y: auto;
  border-radius: var(--radius);
  background: #0004;
  line-height: 1.55;
}

time, .quiet { color: var(--muted-foreground); font-variant-numeric: tabular-nums }
.takeoff span { color: #ffb596 }
