.binoculars {
  display: grid;
  grid-template: "lens name" "lens feeding" "lens notes" / auto minmax(0, 1fr);
  align-items: center;
  column-gap: 1.1rem;
}

.lens {
  grid-area: lens;
  width: clamp(7rem, 12vw, 11.5rem);
  aspect-ratio: 1;
  border-radius: 50%;
  background: radial-gradient(transparent 58%, #0008 74%), linear-gradient(var(--midair), var(--haze));
  box-shadow: 0 0 0 4px #060c14, 0 0 0 5px var(--border);
}

.name { grid-area: name }
.notes { grid-area: notes; container-type: inline-size }
p { margin: 0 }
.facts, .legend, .shaking { color: var(--muted-foreground); font-size: 0.8rem }

.feeding { grid-area: feeding; display: flex; align-items: center; gap: 0.75rem; margin-top: 0.4rem }
.feeding button { min-width: 8rem; font-variant-numeric: tabular-nums; touch-action: manipulation }

/* The count still has to be readable. */
.feeding button[aria-disabled="true"] { opacity: 1; color: var(--muted-foreground); background: var(--muted) }

@media (width < 75rem) {
  .feeding button { min-height: 2.75rem }
}

/* On a phone the button comes first, as near to the picture as it can be, and at the right thumb. */
@media (width < 52rem) {
  .binoculars { grid-template-areas: "feeding feeding" "lens name" "lens notes" }
  .feeding { flex-direction: row-reverse; justify-content: space-between; margin-block: -0.4rem 0.5rem }
  .feeding button { width: min(50%, 14rem) }
}

.condition { margin-top: 0.4rem; font-variant-numeric: tabular-nums }

/* These keep their room while the bird is away, so that nothing jumps. */
.condition, .shaking { min-height: 1lh }

.reading {
  display: flex;
  align-items: baseline;
  justify-content: space-between;
  gap: 0 0.75rem;
  margin-block: 0 0.3rem;
  font-variant-numeric: tabular-nums;
  white-space: nowrap;
}

/* The words keep changing, so they'd jump about if they wrapped only when they had to. */
@container (width < 17.5rem) {
  .reading { flex-direction: column }
}

.trace { display: block; width: 100%; height: 4.75rem; border-radius: var(--radius); background: #0004 }
.trace path { fill: none; stroke: var(--ink); stroke-width: 2; stroke-linejoin: round; vector-effect: non-scaling-stroke }
.of-head { --ink: var(--primary) }
.of-feet { --ink: #6fb4dc }

.legend { display: flex; flex-wrap: wrap; gap: 0 0.75rem; margin-top: 0.3rem; white-space: nowrap }
.legend [class^="of-"]::before { content: "━ "; color: var(--ink) }
.span { margin-left: auto }
