# Reviews

## 2027-01-09, of e599dc1

### What was tried

- **The page, in Chromium,** with a mouse at 1440x900 and an emulated touch screen at five sizes of phone. That included feeding twice, F with Caps Lock, with Ctrl and with the slider focused, the help and a pause during a drag, a release outside the picture, a finger resting on a flying bird, and taps and swipes that aren't quite straight. No real phone was used, and nobody listened to the sound.
- **The simulation,** in tests that aren't committed. In 150 visits of 40 random moves, feeding among them, no two birds overlapped, none let go within its tolerance or landed in too small a gap, and every flock settled afterward. In 150 more, birds that flew on together stayed apart.

No proved rule was broken. Both bugs are in how a finger is read.

### Bugs

**1. On a phone, a tap that slips five pixels drops a lifted line, and doesn't pick the bird.**

- *Input:* On a 390x664 touch screen, choose Calm, press Lift and wait three seconds. Touch a bird, move 5 px down, and lift the finger, all in a tenth of a second. At 844x340, 4 px is enough.
- *Right answer:* The binoculars turn on that bird, and the line stays up, as they do with a slip of 4 px at 390x664. README.md says "Tap a bird to turn the binoculars on it". Fingers slip that much, and Chromium itself takes this for a tap, and sends a click.
- *What it did:* The binoculars stayed where they were, the line fell from its full height, and seven birds let go. With a rested flock, at 1:33, ten flew on for good. On a line that's hanging free, the tap just fails to pick the bird.

**2. On a phone, a sideways swipe that slants handles the line, so the weather earns feats.**

- *Input:* On a 390x664 touch screen, in a calm, tighten to 100 and wait eight seconds. Choose Gale. Swipe the picture left and right to see the whole line, six times in about twenty seconds, each 150 px long and 20° below level.
- *Right answer:* The picture scrolls, and it's still "0 of 5 feats", as it is with level swipes. The page says "Swipe sideways to see them all", and "Feats must be your own doing, not the weather's".
- *What it did:* The picture scrolled, but the boathook took the line too. "Stretch eight, lose none", "Unseat the Blackpoll" and "Empty the line" were awarded. One such swipe also ends a pause, and lowers a lifted line. A swipe at 15° left the line up, and one at 30° lowered it.

### For the owner to decide

README.md names the first four. A bird that's lost in any of these ways is gone for good if it's rested. The counts are from the simulation, in a calm unless they say otherwise, and the first three were seen on the page too.

- **Sliding the hook along a lifted line unseats birds, however slowly it's done.** At the starting tension and 10 mm a second, sliding 30 mm lost birds on 13 of 20 seatings, and 60 mm on 18. Sliding 300 mm lost about seven each time.
- **Changing your mind about Lower often costs birds.** At the starting tension, pressing Lift 1.2 seconds after Lower did on 12 of 30 seatings, and on 25 with a rested flock.
- **Taking a rising line costs birds more than "rarely" if it's tight.** At a tension of 100, a drag that starts 0.7 seconds into a lift did on 17 of 30 seatings. Over the lift's first 1.2 seconds it's about one try in eleven, against one in 120 at the starting tension.
- **A mealworm can take longer than the ticket's four seconds,** since a bird eats only while its head is still. Of 30 meals on an untouched line, the longest took 4.7 seconds in the opening swell, and 7.2 in a gale.
- **Lift and Lower aren't always gentle enough for rested birds on a tight line.** At a tension of 100, Lift alone lost a bird on 6 of 30 seatings, and so did Lower 0.7 seconds into the lift. Neither lost a tired one.
- **The Feed button is below the first screen of a 390x664 phone.** On a touch screen the bar's buttons are larger, and it starts 702 px down. After a short scroll it shows together with the line.

## 2027-01-09, a second look, at ed112bd

The code is the same as in the review above, whose findings aren't repeated.

### What was tried

- **The built page, in Chromium 156.** That included scrolling, pinching and turning an emulated phone, high contrast, text at twice the size, a slowed processor, leaving in mid-meal and coming Back, keys while the help is open, and which sounds each action asks for. No real phone was used, and nobody listened.
- **A visit of 66 minutes** on a hurried clock, with random keys. The picture, tiles, binoculars and logbook agreed in some 40,000 frames, and memory leveled off under 5 MB.
- **The simulation,** in trials that aren't committed. In 72 visits across every sea, slack and tight, each pluck ended, no bird was in the air over twelve seconds unless it flew on, and none turned round while perched. On 30 seatings that landings had rearranged, birds that flew on together stayed apart.

No proved rule was broken.

### Bugs

**1. On a phone, scrolling down to the Feed button can haul the line tight, and send rested birds off for good.**

- *Input:* On a 390x664 touch screen, wait in a calm until 1:30. Put a finger down 257 px from the left and 561 from the top, which is on the tension slider's track and far from its knob. Swipe straight up 144 px to scroll the page.
- *Right answer:* The page scrolls, and the tension stays at 15, as it does when the swipe starts on a button. The ticket says that the Feed button "must be easy to reach on a phone". It takes a scroll, the picture doesn't scroll the page, and the slider lies low in the middle of what's left.
- *What it did:* The page scrolled, and the tension jumped to 97. In three tries, starting at that spot or 16 px above it, four, six and six birds flew on and were counted as seen off. Starting at the slider's middle set 48, and earned a feat. Such a scroll also ends a pause. The tension jumps at 360x640 and 412x780 too, and a bare slider does the same in Chromium.

**2. In a high-contrast theme, the Feed button doesn't look disabled, and the tiles lose their bars.**

- *Input:* At 1440x900, turn on forced colors with a light theme, as Windows' contrast themes do. Press F, and then 2.
- *Right answer:* While the bird has its mealworm, "the button looks disabled", as the ticket says. Each tile shows "a bar of its shaking", as README.md says.
- *What it did:* The button looked just as it does when it's enabled. Only the watched bird's tile had a bar, above a hint that still says "it lets go when its bar overflows". The bars go in a dark theme too.

### For the owner to decide

- **Trying to scroll or zoom from the picture is a hard pluck.** README.md says that a drag anywhere there pulls the line, but the picture is over half of a 390x664 screen. With a rested flock, one swipe up of 144 px sent all twelve off and earned three feats, "See all twelve off" among them. So did spreading two fingers, which doesn't zoom.
- **Leaving the line lifted lets the weather earn feats for as long as you like.** README.md counts that as handling, though the page says "not the weather's". With Lift, Gale and then two minutes of doing nothing, one visit earned "Unseat just one bird", and a rested flock had eight kinds counted.
- **Turning a phone sideways and back leaves the picture at the left mast.** The middle of the line, where the bar plucks and lifts, is then off the screen until you swipe.
- **On a phone, announcements cover the birds that they're about.** At 390x664, those for the Blackpoll and the empty line came together, and hid much of the circling flock.
- **The trace has only what you watched.** Turn the binoculars on a bird that has just let go, and its "last 5 s perched" is blank.
