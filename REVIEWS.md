# Reviews

## 2027-01-09, of e599dc1

### What was tried

- **The page, in Chromium,** with a mouse at 1440x900 and an emulated touch screen at five sizes of phone. That included feeding twice, F with Caps Lock, with Ctrl and with the slider focused, the help and a pause during a drag, a release outside the picture, a finger resting on a flying bird, and taps and swipes that aren't quite straight. No real phone was used, and nobody listened to the sound.
- **The simulation,** in tests that aren't committed. In 150 visits of 40 random moves, feeding among them, no two birds overlapped, none let go within its tolerance or landed in too small a gap, and every flock settled afterward. In 150 more, birds that flew on together stayed apart.

No proved rule was broken. Both bugs are in how a finger is read.

### Bugs

**1. On a phone, a tap that slips five pixels drops a lifted line, and doesn't pick the bird.**

- *Input:* On a 390x664 touch screen, choose Calm, press Lift and wait three seconds. Touch a bird, move 5 px down, and lift the finger, all in a tenth of a second. At 844x340, 4 px is enough.
- *Right answer:* The binoculars turn on that bird, and the line stays up, as they do with a slip of 4 px at 390x664. README.md says "Tap a bird to turn the binoculars on it". Fingers slip that much, and Chromium itself takes this for a tap, and sends a click.
- *What it did:* The binoculars stayed where they were, the line fell from its full height, and seven birds let go. With a rested flock, at 1:33, ten flew on for good. On a line that's hanging free, the tap just fails to pick the bird.

**2. On a phone, a sideways swipe that slants handles the line, so the weather earns feats.**

- *Input:* On a 390x664 touch screen, in a calm, tighten to 100 and wait eight seconds. Choose Gale. Swipe the picture left and right to see the whole line, six times in about twenty seconds, each 150 px long and 20° below level.
- *Right answer:* The picture scrolls, and it's still "0 of 5 feats", as it is with level swipes. The page says "Swipe sideways to see them all", and "Feats must be your own doing, not the weather's".
- *What it did:* The picture scrolled, but the boathook took the line too. "Stretch eight, lose none", "Unseat the Blackpoll" and "Empty the line" were awarded. One such swipe also ends a pause, and lowers a lifted line. A swipe at 15° left the line up, and one at 30° lowered it.

### For the owner to decide

README.md names the first four. A bird that's lost in any of these ways is gone for good if it's rested. The counts are from the simulation, in a calm unless they say otherwise, and the first three were seen on the page too.

- **Sliding the hook along a lifted line unseats birds, however slowly it's done.** At the starting tension and 10 mm a second, sliding 30 mm lost birds on 13 of 20 seatings, and 60 mm on 18. Sliding 300 mm lost about seven each time.
- **Changing your mind about Lower often costs birds.** At the starting tension, pressing Lift 1.2 seconds after Lower did on 12 of 30 seatings, and on 25 with a rested flock.
- **Taking a rising line costs birds more than "rarely" if it's tight.** At a tension of 100, a drag that starts 0.7 seconds into a lift did on 17 of 30 seatings. Over the lift's first 1.2 seconds it's about one try in eleven, against one in 120 at the starting tension.
- **A mealworm can take longer than the ticket's four seconds,** since a bird eats only while its head is still. Of 30 meals on an untouched line, the longest took 4.7 seconds in the opening swell, and 7.2 in a gale.
- **Lift and Lower aren't always gentle enough for rested birds on a tight line.** At a tension of 100, Lift alone lost a bird on 6 of 30 seatings, and so did Lower 0.7 seconds into the lift. Neither lost a tired one.
- **The Feed button is below the first screen of a 390x664 phone.** On a touch screen the bar's buttons are larger, and it starts 702 px down. After a short scroll it shows together with the line.
