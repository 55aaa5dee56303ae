# Reviews

## 2027-01-09, at d495f6e

Two small bugs, both in the page. None was found in the world, its rules or its figures.

### Bugs

1. **The census covers Long Holm in many small windows.**
   - Input: open the page at 800×600 or 568×320, and touch nothing.
   - Right answer: the three islands and their names are in view. The islands are what the viewer is told to watch, and the owner has twice had the census moved off their names, at 375×667 and 667×375.
   - What it did: at both sizes the census lies over the whole island. At 800×600 the name also shows through the words "Silk in bodies", and at 568×320 the buttons cut off the bottom of all three names. At 640×360, a phone on its side, the census covers the meadow's shore and half of the island, whose name reads "g Holm". At 375×553, an upright phone less its browser's bars, it hides the name wholly, and at 900×700 all but its last letter. The two sizes in the tickets are right.
2. **Holding down P, N or B switches it on and off at every repeat of the key.**
   - Input: hold one of those keys until it repeats. B invites this, since its job is "Hold the balloon".
   - Right answer: one press pauses, opens the notebook or takes the balloon once, however long it lasts.
   - What it did: with three repeats, P played, paused, played and paused again. N opened and closed the notebook in the same way, and B took the balloon and let it go. So how it ends up depends on when the key is lifted.

### For the owner to decide

- **An experiment is easily disturbed, and nothing shows that it was.** README.md and the field guide both warn of the balloon, but the guide's own steps lead the mouse across the picture, from "Start again" to "10×". At 1280×720, with world 1 running under ordinary conditions, that crossing took 0.4 seconds. Five minutes of the world's time later, Pebble read "Average 53, Control 41", with no mark on any graph. Without the crossing it read 41 and 41. On a phone, one tap on the picture, as when picking a spider, also parted the world from its control. Should the notebook say when the balloon has been felt?
- **"Launched" includes flights from before the time in its heading.** In world 1, paused at 3:34, "Count afresh" leaves the meadow reading 61 launched "since 3:34". This is the question that README.md already asks, and it's still open.

### What was tried

- Worlds 1 and 9999 under all twelve sets of conditions, for four hours of their time each, which passes the restart of the weather's clock. Nothing panicked.
- Fifteen worlds for an hour each, with a balloon, changes of conditions and fresh counts at random. No spider stood on water or sailed on land, no flight or time on the lake reached a minute, and each control's readings matched an untouched world's. Half an hour of towing one place's spiders over the lake didn't empty it.
- Twenty worlds with a fresh count every second, and twenty with the conditions changed and put back at one moment. After ten minutes each still matched its control.
- In Chromium, with the balloon held, conditions changing, fresh counts and the GPU lost midway: each place's outcomes added up to its launches, its bands to its spiders, and the adrift to the census's figure.
- The page at about twenty window sizes, a pinch and a tap, the keys after the focused button is removed or disabled and inside the field guide, and 150 random steps.
- Not tried: a real GPU, a real phone, or any browser but Chromium.
