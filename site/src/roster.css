.tiles { display: grid; grid-template-columns: repeat(6, minmax(0, 1fr)); gap: 0.4rem }

.tile {
  position: relative;
  display: block;
  padding: 0.2rem 0.2rem 0.35rem;
  border-radius: var(--radius);
  background: #6f93b3;
}

.tile:hover { background: #87a9c7 }
.tile[aria-pressed="true"] { box-shadow: 0 0 0 1px var(--background), 0 0 0 3px var(--primary) }

/* A flying bird has a pale sky behind it, so its plumage shows as well as a perched one's. */
.tile.away { background: #d5e7f3 }
.tile.away:hover { background: #eaf4fb }

.standing { display: flex; font-size: 0.72rem; font-weight: 600; line-height: 1rem }
.strength, .seen-off { border-radius: 0.5rem; color: #fff; background: #0d1b2a }
.strength { min-width: 1.5rem; padding-inline: 0.15rem; text-align: center; font-variant-numeric: tabular-nums }
.strength.spent { color: #ffb596 }
.strength.rested { color: #0d1b2a; background: #c9f2a8 }

.seen-off {
  position: absolute;
  inset: -0.1rem -0.1rem auto auto;
  display: flex;
  padding: 0.125rem;
  color: var(--primary-foreground);
  background: var(--primary);
}

.seen-off :global(svg) { width: 0.75rem; height: 0.75rem; stroke-width: 3.5 }

.portrait { display: block; width: 100%; height: 2.7rem }
.wings { position: absolute; right: 0.2rem; bottom: 0.7rem; display: flex; color: #27405a }

.bar { display: block; height: 5px; margin: 0.15rem 0.15rem 0; border-radius: 3px; background: #0007; overflow: hidden }
.fill { display: block; height: 100%; background: #8fd6b4 }
.fill.near { background: #ff8a5c }

.hint { margin: 0.5rem 0 0; color: var(--muted-foreground); font-size: 0.8rem }
