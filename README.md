# Warblers on a Ship's Line

Twelve tired warblers are resting on a slack line while the deck rolls. They bob their bodies, hold their heads still, and leave only when they must. One takeoff kicks the line and may unseat others, who circle, land and shuffle their neighbors along. Left in peace they get their strength back, and can be seen on their way.

It's a page of HTML and SVG, written in Stet. Stet's pages are experimental, and this one has only been tried in Chromium.

    stet run --watch    # serves it at http://127.0.0.1:8080, and needs Node 22.15 or later
    stet test
    stet prove

## Using it

- **Drag** up or down anywhere in the picture to pull the line, and let go to pluck it. A tap is a soft pluck. Nothing else takes the hook during a drag.
- **A line that's held up is taken where it's held,** by a drag, a pluck or Lift, even if it's still rising or being lowered. From there a drag moves the hook as far as the pointer moves, within the line's ends and its give. A moving line runs on a little, and then settles back. Any other line is caught under the pointer, including one that's back in place with the hook still easing off.
- **A drag slides the hook along the line,** smoothly, and as far as the pointer moves. In a calm at the starting tension, up to 30 mm a second unseats nobody, tired or rested. A quicker slide may. A free line is caught within 15 mm of the pointer, and the hook then rolls with the deck.
- **The bar** plucks and lifts the middle of the line, tightens it and changes the weather. It also has slow motion, a pause and sound. Press `?` for the keys, which can also pluck by the bird that you're watching.
- **Tap a bird,** or its tile, to turn the binoculars on it. The trace shows its feet moving under its head.
- **The logbook** notes the latest forty takeoffs and landings, and has five feats to try. "Unseat just one bird" and "Stretch eight, lose none" are judged once the flock has settled: all twelve perched, with fewer than eight out of reach, for two seconds. A reload starts over, with the birds in a new order.
- **Feats must be your own doing.** Each has a deciding moment, which counts only if you're handling the line then, or were in the five seconds before. That's by the logbook's clock, which slow motion slows and a pause stops. You're handling the line while the boathook is on it, and when you change its tension. Changing the weather, watching or feeding a bird and asking for the tension that's already set aren't handling. A takeoff that the weather caused still spoils "just one" and "lose none". If their moment counted, those two may be awarded long after it, even after a change of weather.

| Feat | Its deciding moment |
|-|-|
| Unseat just one bird | The flurry's only takeoff |
| Stretch eight, lose none | Any moment of the flurry when eight are out of reach |
| Unseat the Blackpoll | Its takeoff |
| Empty the line | The takeoff that leaves nobody perched |
| See all twelve off | For each kind, a takeoff by which one of them flies on. Each kind counts once, and the twelfth earns it |

For the other four feats, flying on is a takeoff like any other, and the flock hasn't settled until the newcomers have perched.

On a phone, swipe the picture sideways to see the whole line. If the device asks for less motion, the sea starts calm, though the clouds and waves still drift. The title is above the picture, except in a window under 480 pixels high, where it's across the sky.

## Fingers

**A finger is judged once, when it first gets more than 10 pixels from where it came down.** Until then it's a tap, on any size of screen. Then it's a drag if it has gone more along the control than across it, and otherwise it does nothing but scroll.

| Where it came down | More up or down | More sideways |
|-|-|-|
| The picture | Pulls the line | Scrolls the picture |
| The slider | Scrolls the page | Slides the knob |

- **The limit of that rule** is that a finger that curves goes on as it began. A swipe whose first 10 pixels are mostly up or down takes the line, and doesn't scroll. A pull that starts off sideways doesn't take it, and has to be begun again. Distances are to the nearest pixel, and on the slider Chromium first reports a move at 15.
- **In a window that's 832 pixels wide or more,** the picture doesn't scroll. There a finger drags once it's more than 10 pixels up or down, at any slant, and a level swipe does nothing.
- **On the picture, a pen counts as a finger.** A mouse drags once it has moved 8 mm of the picture up or down. What a finger has gone beyond that, in its first 10 pixels, is taken up gently over a second or so.
- **Two fingers that are down before either has begun a drag** leave the line, its tension and the binoculars alone, wherever they are, until each is lifted. They don't zoom the picture. A finger that's added to a drag is ignored, though one hand can work the slider while the other holds the line.
- **A finger that stops a gliding scroll is no tap.** That goes by whether the picture or the slider moved under it, so one that lands as the glide ends may still be.
- **A tap on the slider's track** sets the tension as the finger is lifted.

## Strength, and flying on

Each bird has a strength from 0 to 100, which starts at 40 and is shown rounded down. By the logbook's clock, it rises by 1 every two seconds while the bird is perched with its head held still. It falls by 1 a second while it's out of reach, and by 2 a second while it's flying. At 0 a bird carries on as before.

| Strength shown | Condition | Tolerance, rounded down | When it lets go |
|-|-|-|-|
| 0 to 19 | Spent | One and a half times its usual | It circles and comes back |
| 20 to 79 | Tired | Its usual | It circles and comes back |
| 80 to 100 | Rested | Four fifths of its usual | It flies on for good, whatever shook it |

- **Fifteen seconds after a bird flies on,** a newcomer of its kind flies in from a side of the picture with a strength of 10, and takes over its tile and the binoculars. Until then the kind counts as flying, the binoculars say "Flown on", and a pluck by that bird is at the middle.
- **A logbook entry** gives the tolerance that the bird had then, and says if it flew on, or if it's a newcomer's first landing.
- **A tile** shows its bird's strength, a bar of its shaking that overflows at its present tolerance, and a mark once that kind has been seen off.
- **Birds that fly on together spread out.** Each makes for its own point on the horizon, at a different height from its neighbors.
- **In the picture,** a spent bird is fluffed up with its eyes shut, and a rested one is sleek and wide-eyed.

## Mealworms

The tin holds twelve for the visit, and only a reload refills it. The Feed button in the binoculars, or the key F, gives one to the watched bird, and ends a pause. That isn't handling the line, and gets no entry in the logbook.

- **Eating one takes four seconds** by the logbook's clock, and adds 20 to the bird's strength, evenly, on top of what resting gives. A bird that reaches 100 finishes its mealworm, and what it eats at 100 is wasted. Several birds may eat at once, watched or not.
- **A bird eats only while it's perched with its head held still,** since that's the only time that a bird may gain strength. One that's out of reach or flying can be given a mealworm, and holds what's left of it until it's still again. Meanwhile it tires as ever.
- **A bird that flies on takes its mealworm with it.** Its newcomer has none.
- **A press does nothing** if the tin is empty, or if the bird still has a mealworm, has a strength of 100 or has flown on. The button looks disabled then, and a pause goes on.
- **The mealworm hangs from the bird's beak,** and gets shorter as it's eaten. The binoculars say "Eating", or "Holding a mealworm" while the bird can't eat.

## The rules

The simulation moves in ticks, 240 to the second. These rules are proved of it, for any seating, weather and handling of the line.

The birds:

- **Every bird is either perched or flying.** A kind that has flown on is flying until its newcomer lands. The count of perched birds agrees, and just the flying ones have their wings spread.
- **No two share a spot.** Perched birds' widths never overlap or hang off an end. They keep their order, and move a millimeter a tick at most.
- **Each bird feels the line at its own spot,** and its feet stay on the line there, to within a millimeter.
- **A steady head doesn't move while the feet are within the bird's own reach.** Past that reach, the bird stops being steady. That it steadies again, and that it doesn't turn round while perched, are only tested.
- **A bird lets go only when the shaking exceeds the tolerance that it has at that moment,** and it always lets go then. Tolerances are as in the table above. Nothing that you do to the line or the weather affects a bird until time passes.
- **A bird or a newcomer lands only in a gap wide enough for it,** and it lands steady and unshaken. That a flying bird ever comes back is only tested.

Strength and mealworms:

- **A bird gains strength only while it's perched with its head held still.** Strength starts at 40, stays within 0 to 100, and changes by just the rates above and what the bird eats.
- **A bird flies on just when it lets go while rested,** and never with no shaking. Nothing of its kind lands in the next fifteen seconds, and then a newcomer with a strength of 10 takes its place.
- **No mealworm adds more than 20, and it adds only to the bird that was given it.** It's eaten evenly over four seconds of sitting with the head held still, and is kept as it is at any other time. Only feeding hands one out, and a newcomer has none.
- **The tin starts with twelve, and goes down by one for each mealworm given, and for nothing else.** It never goes up or below zero. Feeding is refused just in the cases under "Mealworms", and changes nothing but the tin and that bird's mealworm.

The logbook:

- **The logbook has the latest forty takeoffs and landings,** newest first, with one entry for each. A takeoff's entry has the shaking and the condition that the bird had. A landing's says whether it's a newcomer, and has a gap that's no narrower than the bird. The gap's exact width, and an entry's time and wording, are only tested.
- **A feat is awarded just when it's earned,** is announced once, and is never taken back. That two seconds is long enough to wait for a late takeoff is only tested.
- **A kind is counted just when one of them flies on by your own doing,** and stays counted. "See all twelve off" is held just when all twelve are.
- **No feat is earned and no kind is counted by a moment more than five seconds after the line was last handled,** or before it first was. Only having the hook on the line or changing its tension is handling. That the hook comes off again after a pluck or after Lower is only tested.

The hook and the visit:

- **The hook never jumps to another place on a line that it's holding up.** What's proved is that the hook keeps its place along the line when a pluck, a lift or a drag begins, and that a pluck or a lift never takes it from a drag. Only a drag slides it, by no more in a tick than a tenth of the way to where it's wanted. That the line stays up, that the hook gets to the pointer, and that the line moves smoothly meanwhile, are only tested.
- **Nothing but a reload starts the visit over.** What's proved is that no control begins a new visit, and that only time and feeding change the birds, the logbook or the clock. That no control puts back an earlier moment of this visit is only tested.

Fingers:

- **A finger that's taken for a scroll or a pinch never becomes a tap or a drag.** One that has gone over 10 pixels is never a tap again, and a drag stays a drag. Where it could be scrolling, it's a drag just if it first went more along the control than across. That's proved of how one finger is judged. Counting the fingers, telling the judge where they are and acting on its answer are only tested.

The proofs leave out four things, which all of these rules share:

- **What your input asks for.** It's only tested that a tap, a drag, a key or a button does what you meant, as in feeding the watched bird once, or leaving the line alone. Fingers were tried on Chromium's emulated touch screen, and not on a real phone. No pen was tried.
- **How much a bird is shaken.** The rules take the line's motion, and the shaking that it adds up to, as given. Working them out is only tested.
- **What you see.** It's only tested that the picture, the panels and the announcements show what the simulation holds, and that birds fly where they should.
- **That time keeps going.** The proofs say what a tick may do. They don't rule out a crash, and the pace of the ticks is only tested.

These are also only tested:

- The rope sags and swings as a string should, and the frame rate makes no difference to it, the news or the logbook.
- The feats and the kinds seen off agree with a diary of generated visits, both tired and rested, and a gale alone earns none on generated seatings.
- The tin, the mealworms and the birds' strength agree with a ledger of generated visits.
- The heads and bodies of birds that fly on together don't overlap in the picture, from a second after they let go. That's tried on ten seatings, on a slack line and a tight one.
- A bird is never stretched past its own reach.
- Lowering a line that's been held still in a calm unseats nobody, at generated tensions and spots. Lowering one that's still rising is tried on five seatings, and can rarely cost a bird.
- A drag that takes a lifted line unseats nobody. Taking one that's still moving is tried on four seatings at the starting tension, where it can rarely cost a bird. On a tight line it does more often. Lifting a line that's coming down quickly often does.
- A slide at 10 or 30 mm a second along a lifted line unseats nobody, on twenty seatings, tired and rested. At up to 30 mm a second, no part of the line moves as fast as 60, at generated spots, pulls and tensions. Both move the pointer a millimeter at a time, and one that jumps 15 mm at a time can cost a rested bird.
- No finger both scrolls and handles the line. That's tried with straight swipes all round the compass and with 48 bent ones, on the picture and the slider. Two fingers are tried on every pair of a bird, the sky, the slider and the title.
- A heavy bird's takeoff can unseat a neighbor.
- At the starting tension, the swell alone unseats nobody, and shakes nobody past half its usual tolerance, which is well short of a rested bird's. That's tried for 30 seconds on generated seatings, both even and crowded, and on three seatings for the ten and a half minutes in which the waves repeat.
- Neighbors make room, and every bird comes back and settles on a line that's left alone in a calm or a swell. That's tried after generated mischief, with newcomers in the place of rested birds, and in a swell from an empty line at generated tensions.
- What's drawn, each figure in the panels, that each feat can be done, the pointer, touch and keys, and the layout in some eighty sizes of window. The Feed button is tried on four sizes of phone.

The tiles' colors and the shapes of mealworms and of spent and rested birds were only checked by eye. No test listens to the sound. One only checks that the page carries on with it on.

## Where the brief was silent

- A spot is a stretch of the line. Flying birds have none, and may pass in front of each other. A tail that's cocked or a body that's leaning may stick out a little past its bird's stretch, so tails and beaks may cross.
- Shaking is the line's up-and-down acceleration under a bird's feet, added up over about the last second. A bird feels three tenths of it while its head is steady, and all of it once it's out of reach.
- A bird that runs out of reach takes a third of a second to get its head back over its feet, and then holds it there.
- A tick changes a bird's strength first, and then judges its shaking. So one that becomes rested while it's being shaken past its new tolerance lets go then, and flies on.
- A newcomer looks for a gap at once, without circling. It tires on the way in as any flying bird does, so it lands with less than 10.
- The line is long enough for all twelve, so a gap can always be made. A tight line in a gale may still throw them off as fast as they land.
- Hauling hard on the line may unseat birds, as plucking does.
- Some seatings make a feat harder than others. A Blackpoll at the very end of a slack line is hard to unseat.
- The keyboard needs no drag. It can pluck under any bird, but not upward, and doesn't slide the hook along.
- The plumage and weights are roughly true to the species. The widths, reaches and tolerances are made up.

## The code

It's all in site/src.

| Part | Files |
|-|-|
| The rules | `roost` says who may leave, land and step, `strength` how a bird tires, rests and gains by eating, and `warblers` lists the birds. The claims about a whole tick are in `world` |
| The simulation | `world` steps the `ship`, `hook`, `rope` and `flock`, and writes up the `logbook`. A bird has a `posture` and a `flight`, and `seating` makes room for it |
| Fingers | `touch` judges one, and `pinch` counts them |
| What's worked out for showing | `pose` and `lens` |
| The page's state | `voyage` and `sound`. A task that's added needs its own claim that it doesn't start the visit over |
| The views | `app` lays out `stage`, `controls` with its `slider`, `binoculars`, `roster`, `notes` and `keys`. The drawings are `seascape`, `rigging` and `figure` |

It uses Stet's look, icons, dialog, toasts, tooltips and shortcuts. It leaves out three parts that might have fitted. extra/data_table isn't used because the roster is twelve picture buttons and the logbook is a list of sentences, with no columns to sort. extra/zoomable and extra/gestures aren't used because they make a drag pan the picture, and here a drag pulls the line.
