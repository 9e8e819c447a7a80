.tiles { display: grid; grid-template-columns: repeat(6, minmax(0, 1fr)); gap: 0.4rem }

.tile {
  position: relative;
  display: block;
  padding: 0.3rem 0.35rem 0.4rem;
  border-radius: var(--radius);
  background: #6f93b3;
}

.tile:hover { background: #87a9c7 }
.tile[aria-pressed="true"] { box-shadow: 0 0 0 2px var(--primary) }
.tile.away { background: var(--card) }

.portrait { display: block; width: 100%; height: 3.1rem; transition: opacity 0.3s }
.away .portrait { opacity: 0.3 }
.wings { position: absolute; top: 0.2rem; left: 0.3rem; color: var(--foreground) }

.bar { display: block; height: 5px; margin-top: 0.2rem; border-radius: 3px; background: #0007; overflow: hidden }
.fill { display: block; height: 100%; background: #8fd6b4 }
.fill.near { background: #ff8a5c }

.hint { margin: 0.5rem 0 0; color: var(--muted-foreground); font-size: 0.8rem }
