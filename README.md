# Warblers on a Ship's Line

This is a page for playing with twelve tired warblers, who are resting on a slack line while the deck rolls. You pluck, lift or tighten the line, and they bob their bodies, hold their heads still and leave only when they must. One takeoff kicks the line and may unseat others, who circle, land and shuffle their neighbors along. With rest and mealworms they get their strength back, and you can see them on their way.

## A first visit

The page is HTML and SVG, written in Stet, whose pages are experimental. You need Stet, and Node 22.15 or later. Run this in the project's folder, and open http://127.0.0.1:8080.

    stet run --watch

1. Press **Calm** to stop the deck rolling.
2. Press **Lift**, and wait five seconds. The birds stretch and hold on, and the logbook ticks off "Stretch eight, lose none". Press **Lower**.
3. Under "The flock", press the first tile. The binoculars turn on the American Redstart.
4. Press **Feed**, wait until the bird has finished eating, and do that once more. The binoculars now say "Rested".
5. Press the key **6**, which plucks hard beside that bird. It makes for the horizon, the binoculars say "Flown on", and its tile gets a tick. A newcomer takes its place fifteen seconds later.

Now drag the line down and let go, or try a gale. There are five feats to earn, and **?** lists the keys.

## The rules

Under each subject, the rules that are **proved** hold for any seating, weather and handling of the line. The others are **only tested**, on examples and generated visits. Times are by the logbook's clock, which slow motion slows and a pause stops.

### Perching

A bird's spot is a stretch of the line, and a flying bird has none. Shaking is the line's up-and-down acceleration under a bird's feet, added up over about the last second.

**Proved**

- Every bird is either perched or flying. The count of perched birds agrees, and just the flying ones have their wings spread.
- No two birds share a spot, and none hangs off an end. Perched birds keep their order, and move a millimeter at most in a tick, which is a 240th of a second.
- Each bird feels the line at its own spot, and its feet stay within a millimeter of it. A steady head doesn't move while the feet are within the bird's reach, and past that the bird stops being steady.
- A bird lets go when its shaking exceeds the tolerance that it has at that moment, and at no other time. Nothing that you do to the line or the weather affects it until time passes.
- A bird lands only in a gap that's wide enough for it, and it lands steady and unshaken.

**Only tested**

- A steady bird feels three tenths of the shaking, and one that's out of reach feels all of it. It's never stretched past its reach, and it steadies again in a third of a second. It doesn't turn round while it's perched.
- A heavy bird's takeoff can unseat a neighbor, and so can hauling hard on the line. At the starting tension, the swell alone shakes nobody past half its usual tolerance.
- The line is long enough for all twelve, and neighbors make room. So every bird comes back and settles on a line that's left alone in a calm or a swell. A tight line in a gale may throw them off as fast as they land.

### Strength and flying on

| Strength, rounded down | Condition | Tolerance, rounded down | When it lets go |
|-|-|-|-|
| 0 to 19 | Spent | One and a half times its usual | It circles |
| 20 to 79 | Tired | Its usual | It circles |
| 80 to 100 | Rested | Four fifths of its usual | It flies on for good, whatever shook it |

**Proved**

- Strength starts at 40, stays within 0 to 100, and sets the bird's condition and tolerance as in the table. A tick changes a bird's strength before it judges the shaking.
- A bird gains strength only while it's perched with its head held still, by 1 every two seconds and by what it eats. It loses 1 a second while it's out of reach, and 2 a second while it's flying.
- A bird flies on just when it lets go while rested, and never with no shaking. Fifteen seconds later, a newcomer of its kind takes its place, with a strength of 10 and no mealworm. The kind counts as flying until the newcomer lands.

**Only tested**

- A bird at 0 carries on as before.
- Birds that fly on together make for different points and heights, and don't overlap after their first second.
- A newcomer flies in from one side and looks for a gap at once. It takes over its kind's tile and the binoculars, which say "Flown on" until then.

### Mealworms

**Proved**

- The tin starts with twelve. It goes down by one for each mealworm given, and changes for nothing else.
- A mealworm adds 20 to its own bird's strength, evenly, over four seconds of sitting with the head held still. At any other time the bird holds what's left. One that reaches 100 finishes its mealworm, and the rest is wasted. Several birds may eat at once.
- Feeding is refused just if the tin is empty, or the bird still has a mealworm, has a strength of 100 or has flown on. It changes nothing but the tin and that bird's mealworm.

**Only tested**

- Feed, or the key F, gives one mealworm to the watched bird. When that would be refused, the button looks disabled and a press does nothing.
- The mealworm hangs from the bird's beak, and gets shorter. The binoculars say "Eating" or "Holding a mealworm".

### The logbook and its feats

You're *handling* the line while the boathook is on it, and when you change its tension. The flock has *settled* once all twelve have been perched for two seconds, with fewer than eight out of reach. A *flurry* is all that happens until it next settles.

| Feat | Its deciding moment | When it's awarded |
|-|-|-|
| Unseat just one bird | The flurry's only takeoff | When the flock settles |
| Stretch eight, lose none | Any moment when eight are out of reach, in a flurry with no takeoff | When the flock settles |
| Unseat the Blackpoll | Its takeoff | At once |
| Empty the line | The takeoff that leaves nobody perched | At once |
| See all twelve off | For each kind, a takeoff by which one of them flies on | When the twelfth kind is counted |

**Proved**

- The logbook has one entry for each of the latest forty takeoffs and landings, newest first. A takeoff's has the shaking and the condition that the bird had. A landing's says whether it's a newcomer, and has a gap that's no narrower than the bird.
- A feat is awarded just as the table says, and is announced once. Neither a feat nor a counted kind is ever taken back.
- A deciding moment counts only if you're handling the line then, or were in the five seconds before. Nothing else that you do is handling. Any takeoff spoils the first two feats, even one that the weather caused or by which a bird flew on.

**Only tested**

- An entry gives its time, and the gap's exact width or the tolerance that the bird had, and says if the bird flew on.
- Two seconds is long enough to wait for a late takeoff.
- Each feat can be done, though some seatings make it harder. A Blackpoll at the very end of a slack line is hard to unseat.

### The boathook

**Proved**

- A pluck, a lift or a drag takes a line that's held up just where it's held, even if it's rising or being lowered.
- No pluck or lift takes the hook from a drag. Only a drag slides it along the line, by at most a tenth of the way to where it's wanted in each tick.

**Only tested**

- Dragging up or down anywhere in the picture pulls the line, and letting go plucks it. A tap away from the birds is a soft pluck below where it came down. A drag that's interrupted lowers the line.
- A line that isn't held up is caught within 15 mm of the pointer, even if the hook is still easing off it.
- From where it took the line, the hook moves smoothly and as far as the pointer does, within the line's ends and its give, and it rolls with the deck. A raised line stays up, and one that was moving runs on a little and settles back.
- The bar plucks and lifts the middle of the line. The keys can also pluck by the watched bird, or at the middle if it has flown on, but they can't pull upward or slide. The hook comes off after a pluck or Lower.
- In a calm, lowering a line that has been held still unseats nobody, and nor does taking a lifted one. At the starting tension, nor does sliding at up to 30 mm a second, though a pointer that's quicker or jumps 15 mm at a time may.

### Taps, drags and fingers

| Where a finger came down | If it goes more up or down | If it goes more sideways |
|-|-|-|
| The picture | It pulls the line | It scrolls the picture |
| The slider | It scrolls the page | It slides the knob |

**Proved, of how one press is judged**

- A mouse's press is a tap until it has moved 8 mm of the picture up or down, and then it's a drag.
- A finger is a tap until it's more than 10 pixels from where it came down, to the nearest pixel. Where it could be scrolling, it's then judged once, as a drag just if it has gone more along the control than across. So one that curves goes on as it began.
- A finger is no tap if the control moved under it, as when it stops a gliding scroll. One that lands as the glide ends may still be.
- A drag stays a drag, and a finger that's taken for a scroll or a pinch never becomes a tap or a drag.

**Only tested**

- A finger does what the table says, and never both scrolls and handles the line. On the slider, Chromium first reports a move at 15 pixels, and a tap sets the tension as the finger is lifted.
- In a window that's 832 pixels wide or more, the picture doesn't scroll. There a finger drags once it's more than 10 pixels up or down, at any slant, and a level swipe does nothing.
- Whatever a finger has gone beyond a mouse's 8 mm in its first 10 pixels is taken up gently, over a second or so.
- Two fingers that are down before either drags do nothing until each is lifted, wherever they are, and don't zoom the picture. A finger that's added to a drag is ignored, but one hand can work the slider while the other holds the line.

### The visit

**Proved**

- No control begins a new visit, and only time and feeding change the birds, the logbook or the clock.

**Only tested**

- A reload starts over, with the birds in a new order. No control puts back an earlier moment.
- The rope sags and swings as a string should, and the frame rate makes no difference to it, the birds or the logbook.
- The bar also sets the tension and the weather, and has slow motion, a pause and sound. Working the line or its tension, choosing the weather or giving a mealworm ends a pause. Ending a drag doesn't.
- A tap on a bird or its tile turns the binoculars on it, and their trace shows its feet moving under its head. A tile shows the bird's strength, a bar of its shaking that overflows at its present tolerance, and a tick once its kind has been seen off.
- The page fits some eighty sizes of window. The title is above the picture, except in a window under 480 pixels high, where it's across the sky. If the device asks for less motion, the sea starts calm, though the clouds and waves still drift.

### What the proofs leave out

The proofs say what a tick may do, given the line's motion and the shaking that it adds up to. It's only tested that those are worked out rightly, that your input asks for what you meant, that the page shows what the simulation holds, and that time keeps going at the right pace with no crash.

The tests run in Chromium or a simulated browser, with an emulated touch screen. Nobody has tried another browser, a real phone or a pen, which counts as a finger on the picture. No test listens to the sound. The tiles' colors and the shapes of the mealworms and the birds were checked by eye: a spent bird is fluffed up with its eyes shut, and a rested one is sleek and wide-eyed.

The plumage and weights are roughly true to the species, and the widths, reaches and tolerances are made up. Flying birds may pass in front of each other, and tails and beaks may cross.

## Known limits

- In a high-contrast theme, the tiles lose their bars and Feed doesn't look disabled.
- Lifting a line that's coming down can cost birds, and so can taking or lowering one that's rising. On a tight line, Lift or Lower alone can cost a rested one.
- A line that's left lifted counts as handled, so a gale can then earn feats.
- One finger swiped up in the picture is a pluck, and never scrolls the page.
- On a phone, Feed is below the first screen, announcements cover the birds, and turning it sideways and back leaves the picture at the left mast.
- The trace has only what was watched, and a meal takes longer in rough weather.

## The code

`stet test` runs the tests, which takes a few minutes and needs Chromium. `stet prove` proves the claims. Everything is in site/src.

| Part | Files |
|-|-|
| The rules | `roost` says who may leave, land and step, `strength` how a bird tires and gains, and `warblers` lists the kinds. `flock_rules` states what a tick may do to a bird, and `world` has the claims about a whole tick |
| The simulation | `world` steps the `ship`, `hook`, `rope` and `flock`, and writes the flock's `news` in the `logbook`. The hook may have a `drag`. A `bird` has a `posture` and a `flight`, and `seating` makes room for it. `motion` has the tick and the shared sums |
| Input | `press` tells a tap from a drag, `pointer` follows one in the picture, and `pinch` counts the fingers |
| What's worked out for showing | `pose` places a bird's parts, `lens` keeps the trace, `scene` measures the picture, and `svg` writes positions |
| The page's state | `voyage` and `sound`. A task that's added needs its own claim that it doesn't start the visit over |
| The views | `app` lays out `stage`, `controls` with its `slider`, `binoculars`, `roster`, `notes` and `keys`. The drawings are `seascape`, `rigging` and `figure` |
| The tests | Most are beside their modules. `feats`, `flying_on`, `mealworms`, `feed_button`, `mouse` and `fingers` each test a subject that spans several. The simulation's tests start from the worlds in world.tests or the `Trial` in flock.tests, and the page's use helpers/ |

The spec functions, the figures written in claims, and the tests' `Diary` and `Ledger` are second opinions. Don't merge them with the code that they check, or give them its constants.

The page uses Stet's look, icons, dialog, toasts, tooltips and shortcuts. It leaves out extra/data_table, because the roster is twelve picture buttons and the logbook is a list of sentences, with no columns to sort. It leaves out extra/zoomable and extra/gestures, because they make a drag pan the picture, and here a drag pulls the line.
