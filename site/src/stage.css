/* On a phone the picture stays large enough to see the birds, and is swiped from side to side. */
.stage { max-width: var(--widest-picture); margin-inline: auto; overflow-x: auto; scrollbar-width: thin }

#scene { display: block; width: 100%; min-width: min(52rem, var(--widest-picture)); cursor: grab; touch-action: none; user-select: none }
#scene.pressed { cursor: grabbing }
#scene :global(.warbler) { cursor: pointer }

@media (width < 52rem) {
  #scene { touch-action: pan-x }
}

.watched { fill: #ffffff26; stroke: #ffffff90; stroke-width: 1.5 }
