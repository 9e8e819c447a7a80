# Warblers on a Ship's Line

Twelve tired warblers are resting on a slack line while the deck rolls. They bob their bodies, hold their heads still, and leave only when they must. One takeoff kicks the line and may unseat others, who circle, land and shuffle their neighbors along. Left in peace they get their strength back, and can be seen on their way.

It's a page of HTML and SVG, written in Stet. Stet's pages are experimental, and this one has only been tried in Chromium.

    stet run --watch    # serves it at http://127.0.0.1:8080, and needs Node 22.15 or later
    stet test
    stet prove

## Using it

- **Drag** up or down anywhere in the picture to pull the line, and let go to pluck it. A tap is a soft pluck. Nothing else takes the hook during a drag.
- **A line that's held up is taken where it's held,** by a drag, a pluck or Lift, even if it's still rising or being lowered. From there a drag moves the hook as far as the pointer moves, within the line's ends and its give. A moving line runs on a little, and then settles back. Any other line is caught under the pointer, including one that's back in place with the hook still easing off. The hook slides along in steps of 30 mm, which shake a line that's pulled far.
- **The bar** plucks and lifts the middle of the line, tightens it and changes the weather. It also has slow motion, a pause and sound. Press `?` for the keys, which can also pluck by the bird that you're watching.
- **Tap a bird,** or its tile, to turn the binoculars on it. The trace shows its feet moving under its head.
- **The logbook** notes the latest forty takeoffs and landings, and has five feats to try. "Unseat just one bird" and "Stretch eight, lose none" are judged once the flock has settled: all twelve perched, with fewer than eight out of reach, for two seconds. A reload starts over, with the birds in a new order.
- **Feats must be your own doing.** Each has a deciding moment, which counts only if you're handling the line then, or were in the five seconds before. That's by the logbook's clock, which slow motion slows and a pause stops. You're handling the line while the boathook is on it, and when you change its tension. Changing the weather, watching or feeding a bird and asking for the tension that's already set aren't handling. A takeoff that the weather caused still spoils "just one" and "lose none". If their moment counted, those two may be awarded long after it, even after a change of weather.

| Feat | Its deciding moment |
|-|-|
| Unseat just one bird | The flurry's only takeoff |
| Stretch eight, lose none | Any moment of the flurry when eight are out of reach |
| Unseat the Blackpoll | Its takeoff |
| Empty the line | The takeoff that leaves nobody perched |
| See all twelve off | For each kind, a takeoff by which one of them flies on. Each kind counts once, and the twelfth earns it |

For the other four feats, flying on is a takeoff like any other, and the flock hasn't settled until the newcomers have perched.

On a phone, swipe the picture sideways to see the whole line. If the device asks for less motion, the sea starts calm, though the clouds and waves still drift. The title is above the picture, except in a window under 480 pixels high, where it's across the sky.

## Strength, and flying on

Each bird has a strength from 0 to 100, which starts at 40 and is shown rounded down. By the logbook's clock, it rises by 1 every two seconds while the bird is perched with its head held still. It falls by 1 a second while it's out of reach, and by 2 a second while it's flying. At 0 a bird carries on as before.

| Strength shown | Condition | Tolerance, rounded down | When it lets go |
|-|-|-|-|
| 0 to 19 | Spent | One and a half times its usual | It circles and comes back |
| 20 to 79 | Tired | Its usual | It circles and comes back |
| 80 to 100 | Rested | Four fifths of its usual | It flies on for good, whatever shook it |

- **Fifteen seconds after a bird flies on,** a newcomer of its kind flies in from a side of the picture with a strength of 10, and takes over its tile and the binoculars. Until then the kind counts as flying, the binoculars say "Flown on", and a pluck by that bird is at the middle.
- **A logbook entry** gives the tolerance that the bird had then, and says if it flew on, or if it's a newcomer's first landing.
- **A tile** shows its bird's strength, a bar of its shaking that overflows at its present tolerance, and a mark once that kind has been seen off.
- **Birds that fly on together spread out.** Each makes for its own point on the horizon, at a different height from its neighbors.
- **In the picture,** a spent bird is fluffed up with its eyes shut, and a rested one is sleek and wide-eyed.

## Mealworms

The tin holds twelve for the visit, and only a reload refills it. The Feed button in the binoculars, or the key F, gives one to the watched bird, and ends a pause. That isn't handling the line, and gets no entry in the logbook.

- **Eating one takes four seconds** by the logbook's clock, and adds 20 to the bird's strength, evenly, on top of what resting gives. A bird that reaches 100 finishes its mealworm, and what it eats at 100 is wasted. Several birds may eat at once, watched or not.
- **A bird eats only while it's perched with its head held still,** since that's the only time that a bird may gain strength. One that's out of reach or flying can be given a mealworm, and holds what's left of it until it's still again. Meanwhile it tires as ever.
- **A bird that flies on takes its mealworm with it.** Its newcomer has none.
- **A press does nothing** if the tin is empty, or if the bird still has a mealworm, has a strength of 100 or has flown on. The button looks disabled then, and a pause goes on.
- **The mealworm hangs from the bird's beak,** and gets shorter as it's eaten. The binoculars say "Eating", or "Holding a mealworm" while the bird can't eat.

## The rules

The simulation moves in ticks, 240 to the second. These are proved, for any seating, weather and handling of the line:

- **Every bird is either perched or flying.** That's so by construction: a bird has one spot in the roost or none, and nothing else records it. A kind that has flown on is flying until its newcomer lands. The count of perched birds agrees with that, and so does whether a bird is posed with its wings spread.
- **No two share a spot.** Perched birds' widths never overlap or hang off an end. In each tick they keep their order, and each moves a millimeter at most.
- **A bird lets go only when the shaking exceeds the tolerance that it has at that moment,** and it always lets go then, in that same tick. Conditions and tolerances are as in the table above. Plucking, lifting, dragging, tightening and changing the weather do nothing to any bird until time passes.
- **A bird gains strength only while it's perched with its head held still.** Strength starts at 40, stays within 0 to 100, and changes in each tick by just the rates above and what the bird eats.
- **No mealworm adds more than 20, and it adds only to the bird that was given it.** It's eaten evenly over four seconds of sitting with the head held still, and is kept as it is at any other time. Only feeding hands one out, and a newcomer has none.
- **The tin starts with twelve, and goes down by one for each mealworm given, and for nothing else.** It never goes up or below none. Feeding is refused just in the cases under "Mealworms", and then changes nothing. Otherwise it changes only the tin and that bird's mealworm, so it isn't handling and makes no entry. That the button and F feed the watched bird, once for a press, and end a pause, is only tested.
- **A bird flies on just when it lets go while rested,** and never with no shaking. Nothing of its kind lands in the next fifteen seconds, and then a newcomer with a strength of 10 takes its place. Where the two fly is only tested.
- **Each bird feels the line at its own spot.** In each tick, a perched bird gets the line's place and acceleration there, just once, and meets them with its own reach. Its feet are always on the line, within a millimeter of its spot. Reading the line at a spot, and adding up the shaking from that, are only tested.
- **A bird or a newcomer lands only in a gap wide enough for it,** and the roost never refuses one that fits. Nothing else puts a bird on the line, and it lands steady and unshaken. That a bird ever tries to land is only tested.
- **A steady head doesn't move while the feet are within the bird's own reach,** and past that reach the bird stops being steady. This is about the point that the head is held over. The head is posed by that point and the way that the bird faces, and nothing else. That a perched bird doesn't turn, and that the picture follows the pose, are only tested.
- **The news has one item for each takeoff and each landing,** in order, and no others. A tick's takeoff gives the shaking and the condition that the bird had, and its landing gives a gap that's no narrower than the bird, and whether it's a newcomer. The gap's exact width is only tested.
- **The logbook has the latest forty items of the news,** newest first. It's written up at every tick, and nothing else changes it. An entry's time and wording are only tested.
- **A feat is awarded just when it's earned,** and is never taken back. Feats are judged at every tick, so none is missed between two frames. That two seconds is long enough to wait for a late takeoff is only tested.
- **A kind is counted just when one of them flies on by your own doing,** and stays counted. "See all twelve off" is held just when all twelve are.
- **Each feat is announced once, when it's earned.** The frame that earns it asks for one toast with its praise, and nothing else asks for that toast. That the toast is drawn is only tested.
- **No feat is earned and no kind is counted by a moment more than five seconds after the line was last handled,** or before it first was. Only having the hook on the line or changing its tension is handling. That the page's other controls do neither is only tested.
- **The hook never jumps to another place on a line that it's holding up.** No pluck, lift or start of a drag moves it along such a line, and neither a pluck nor a lift takes it from a drag. How far it then moves with a drag, and what the pointer and the keys ask of it, are only tested.
- **Nothing but a reload starts the visit over.** No control and neither of the page's tasks makes a new world, and only time changes a world's logbook, clock or birds, apart from giving one a mealworm. That none puts back a copy of an earlier world is only tested, and a task that's added needs a claim of its own.

The proofs are about calls that return, so they don't rule out a panic. They say what a tick may do, and it's only tested that ticks come at the right pace. No rule is left to a check at run time.

These are only tested:

- The rope sags and swings as a string should, and the frame rate makes no difference to it, the news or the logbook.
- The feats and the kinds seen off agree with a diary of generated visits, both tired and rested, and a gale alone earns none on generated seatings.
- The tin, the mealworms and the birds' strength agree with a ledger of generated visits.
- The heads and bodies of birds that fly on together don't overlap in the picture, from a second after they let go. That's tried on ten seatings, on a slack line and a tight one.
- A bird is never stretched past its own reach.
- Lowering a line that's been held still in a calm unseats nobody, at generated tensions and spots. Lowering one that's still rising is tried on five seatings, and can rarely cost a bird.
- A drag that takes a lifted line unseats nobody. Taking one that's still moving is tried on four seatings, and can rarely cost a bird. Lifting a line that's coming down quickly often does.
- A heavy bird's takeoff can unseat a neighbor.
- At the starting tension, the swell alone unseats nobody, and shakes nobody past half its usual tolerance, which is well short of a rested bird's. That's tried for 30 seconds on generated seatings, both even and crowded, and on three seatings for the ten and a half minutes in which the waves repeat.
- Neighbors make room, and every bird comes back and settles on a line that's left alone in a calm or a swell. That's tried after generated mischief, with newcomers in the place of rested birds, and in a swell from an empty line at generated tensions.
- What's drawn, each figure in the panels, that each feat can be done, the pointer, touch and keys, and the layout in some eighty sizes of window. The Feed button is tried on four sizes of phone.

The tiles' colors and the shapes of mealworms and of spent and rested birds were only checked by eye. No test listens to the sound. One only checks that the page carries on with it on.

## Where the brief was silent

- A spot is a stretch of the line. Flying birds have none, and may pass in front of each other. A tail that's cocked or a body that's leaning may stick out a little past its bird's stretch, so tails and beaks may cross.
- Shaking is the line's up-and-down acceleration under a bird's feet, added up over about the last second. A bird feels three tenths of it while its head is steady, and all of it once it's out of reach.
- A bird that runs out of reach takes a third of a second to get its head back over its feet, and then holds it there.
- A tick changes a bird's strength first, and then judges its shaking. So one that becomes rested while it's being shaken past its new tolerance lets go then, and flies on.
- A newcomer looks for a gap at once, without circling. It tires on the way in as any flying bird does, so it lands with less than 10.
- The line is long enough for all twelve, so a gap can always be made. A tight line in a gale may still throw them off as fast as they land.
- Hauling hard on the line may unseat birds, as plucking does.
- Some seatings make a feat harder than others. A Blackpoll at the very end of a slack line is hard to unseat.
- The keyboard needs no drag. It can pluck under any bird, but not upward, and doesn't slide the hook along.
- The plumage and weights are roughly true to the species. The widths, reaches and tolerances are made up.

## The code

It's all in site/src.

| Part | Files |
|-|-|
| The rules | `roost` says who may leave, land and step, `strength` how a bird tires, rests and gains by eating, and `warblers` lists the birds. The claims about a whole tick are in `world` |
| The simulation | `world` steps the `ship`, `hook`, `rope` and `flock`, and writes up the `logbook`. A bird has a `posture` and a `flight`, and `seating` makes room for it |
| What's worked out for showing | `pose` and `lens` |
| The page's state | `voyage` and `sound` |
| The views | `app` lays out `stage`, `controls`, `binoculars`, `roster`, `notes` and `keys`. The drawings are `seascape`, `rigging` and `figure` |

It uses Stet's look, icons, dialog, toasts, tooltips and shortcuts. It leaves out three parts that might have fitted. extra/data_table isn't used because the roster is twelve picture buttons and the logbook is a list of sentences, with no columns to sort. extra/zoomable and extra/gestures aren't used because they make a drag pan the picture, and here a drag pulls the line.
