#scene { display: block; width: 100%; cursor: grab; touch-action: none; user-select: none }
#scene.pressed { cursor: grabbing }
