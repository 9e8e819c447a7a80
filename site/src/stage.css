#scene { display: block; width: 100%; cursor: grab; touch-action: none; user-select: none }
#scene.pressed { cursor: grabbing }
#scene :global(.warbler) { cursor: pointer }

.watched { fill: #ffffff26; stroke: #ffffff90; stroke-width: 1.5 }
