# Warblers on a Ship's Line

Twelve tired warblers are resting on a slack line while the deck rolls. They bob their bodies, hold their heads still, and leave only when they must. One takeoff kicks the line and may unseat others, who circle, land and shuffle their neighbors along.

It's a page of HTML and SVG, written in Stet. Stet's pages are experimental, and this one has only been tried in Chromium.

    stet run --watch    # serves it at http://127.0.0.1:8080, and needs Node 22.15 or later
    stet test
    stet prove

## Using it

- **Drag** up or down anywhere in the picture to pull the line, and let go to pluck it. A tap is a soft pluck.
- **The bar** plucks and lifts the middle of the line, tightens it and changes the weather. It also has slow motion, a pause and sound. Press `?` for the keys.
- **Tap a bird,** or its tile, to turn the binoculars on it. The trace shows its feet moving under its head.
- **The logbook** notes the latest forty takeoffs and landings, and has four feats to try. A reload starts over, with the birds in a new order.

On a phone, swipe the picture sideways to see the whole line. If the device asks for less motion, the sea starts calm.

## The rules

These are proved:

- **Every bird is either perched or flying.** That's so by construction: a bird has one spot in the roost or none, and nothing else records it.
- **No two share a spot.** Perched birds' widths never overlap or hang off an end, and a bird that shuffles never passes a neighbor.
- **A bird lets go only when the shaking exceeds its own tolerance,** and the roost always lets it go then. Nothing else takes a bird off the line. In each tick of the whole simulation, whoever left had more shaking than it tolerates. Working out that shaking from the line's motion is only tested.
- **A bird returns only to a gap wide enough for it,** and the roost never refuses one that fits. Nothing else puts a bird on the line.
- **A steady head doesn't move while the feet are within reach.** This is about the point that the head is held over. That the head is drawn there is only tested.

These are only tested:

- The rope sags and swings as a string should, and the frame rate makes no difference to it.
- A bird is never stretched past its reach.
- A heavy bird's takeoff can unseat a neighbor, and at the starting tension the swell alone unseats nobody.
- Neighbors make room, and every bird comes back to a line that's left alone.
- What's drawn, each figure in the panels, the feats, and the pointer, touch and keys.

No test listens to the sound. One only checks that the page carries on with it on.

## Where the brief was silent

- A spot is a stretch of the line. Flying birds have none, and may pass in front of each other. A tail that's cocked or a body that's leaning may stick out a little past its bird's stretch.
- Shaking is the line's up-and-down acceleration under a bird's feet, added up over about the last second. A bird feels three tenths of it while its head is steady, and all of it once it's out of reach.
- A bird that runs out of reach takes a third of a second to get its head back over its feet, and then holds it there.
- The line is long enough for all twelve, so a gap can always be made. A tight line in a gale may still throw them off as fast as they land.
- The plumage and weights are roughly true to the species. The widths, reaches and tolerances are made up.

## The code

It's all in site/src.

| Part | Files |
|-|-|
| The rules | `roost` says who may leave, land and step, and `warblers` lists the birds |
| The simulation | `world` steps the `ship`, `hook`, `rope` and `flock`. A bird has a `posture` and a `flight`, and `seating` makes room for it |
| What's worked out for showing | `pose`, `lens` and `logbook` |
| The page's state | `voyage` and `sound` |
| The views | `app` lays out `stage`, `controls`, `binoculars`, `roster`, `notes` and `keys`. The drawings are `seascape`, `rigging` and `figure` |

It uses Stet's look, icons, dialog, toasts, tooltips and shortcuts. It leaves out three parts that might have fitted. extra/data_table isn't used because the roster is twelve picture buttons and the logbook is a list of sentences, with no columns to sort. extra/zoomable and extra/gestures aren't used because they make a drag pan the picture, and here a drag pulls the line.
