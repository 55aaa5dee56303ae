# Reviews

## 2027-01-09, at d495f6e

Two small bugs, both in the page. None was found in the world, its rules or its figures.

### Bugs

1. **The census covers Long Holm in many small windows.**
   - Input: open the page at 800×600 or 568×320, and touch nothing.
   - Right answer: the three islands and their names are in view. The islands are what the viewer is told to watch, and the owner has twice had the census moved off their names, at 375×667 and 667×375.
   - What it did: at both sizes the census lies over the whole island. At 800×600 the name also shows through the words "Silk in bodies", and at 568×320 the buttons cut off the bottom of all three names. At 640×360, a phone on its side, the census covers the meadow's shore and half of the island, whose name reads "g Holm". At 375×553, an upright phone less its browser's bars, it hides the name wholly, and at 900×700 all but its last letter. The two sizes in the tickets are right.
2. **Holding down P, N or B switches it on and off at every repeat of the key.**
   - Input: hold one of those keys until it repeats. B invites this, since its job is "Hold the balloon".
   - Right answer: one press pauses, opens the notebook or takes the balloon once, however long it lasts.
   - What it did: with three repeats, P played, paused, played and paused again. N opened and closed the notebook in the same way, and B took the balloon and let it go. So how it ends up depends on when the key is lifted.

### For the owner to decide

- **An experiment is easily disturbed, and nothing shows that it was.** README.md and the field guide both warn of the balloon, but the guide's own steps lead the mouse across the picture, from "Start again" to "10×". At 1280×720, with world 1 running under ordinary conditions, that crossing took 0.4 seconds. Five minutes of the world's time later, Pebble read "Average 53, Control 41", with no mark on any graph. Without the crossing it read 41 and 41. On a phone, one tap on the picture, as when picking a spider, also parted the world from its control. Should the notebook say when the balloon has been felt?
- **"Launched" includes flights from before the time in its heading.** In world 1, paused at 3:34, "Count afresh" leaves the meadow reading 61 launched "since 3:34". This is the question that README.md already asks, and it's still open.

### What was tried

- Worlds 1 and 9999 under all twelve sets of conditions, for four hours of their time each, which passes the restart of the weather's clock. Nothing panicked.
- Fifteen worlds for an hour each, with a balloon, changes of conditions and fresh counts at random. No spider stood on water or sailed on land, no flight or time on the lake reached a minute, and each control's readings matched an untouched world's. Half an hour of towing one place's spiders over the lake didn't empty it.
- Twenty worlds with a fresh count every second, and twenty with the conditions changed and put back at one moment. After ten minutes each still matched its control.
- In Chromium, with the balloon held, conditions changing, fresh counts and the GPU lost midway: each place's outcomes added up to its launches, its bands to its spiders, and the adrift to the census's figure.
- The page at about twenty window sizes, a pinch and a tap, the keys after the focused button is removed or disabled and inside the field guide, and 150 random steps.
- Not tried: a real GPU, a real phone, or any browser but Chromium.

## 2027-01-09, at 6d81794

A second look, mostly at following a spider, the camera, and how the page holds up over hours. Three more bugs, all in the page. None was found in the world, its rules or its figures. The code hasn't changed since the review above, so its findings stand.

### Bugs

1. **A pinch stops following the spider.**
   - Input: on a phone at 375×667, tap a spider or press "Follow one". Then put two fingers on the picture and spread them evenly, so that the point between them stays put.
   - Right answer: the picture zooms, and the spider is still followed. The field guide says "Tap a spider to follow it. Scroll or pinch to look closer", and both the wheel and the "Zoom in" button keep it.
   - What it did: the card was gone as soon as each finger had moved 3 pixels. The spider is then one among hundreds, with nothing to find it by.
2. **Moving the camera charges a balloon that nobody has waved, and so disturbs an experiment.**
   - Input: open world 1 at 1280×720, with the mouse resting on the sky at (300, 300), and never move or press it. After a second press I to zoom in, a second later press 3, and read the notebook 30 seconds after that.
   - Right answer: each place still matches its control. README.md says that waving the balloon or holding it down charges it, and warns only of moving the pointer. With the resting mouse and no zoom, or the zoom and no mouse, all four matched.
   - What it did: the averages read 57, 45, 48 and 39, against the control's 54, 40, 44 and 41, with no mark on any graph. F and the up arrow also parted the world from its control. So the viewer who heeds the warning, and keeps the mouse still, isn't safe.
3. **With the system's high-contrast colors on, parts of the page vanish.**
   - Input: with `forced-colors: active`, as Windows' contrast themes set it, press 3 and then N.
   - Right answer: the bands, the graphs and the chosen speed can be seen, as the notebook's buttons and switches can.
   - What it did: in both the dark and the light theme, the bands have no bars, only floating numbers, and the chosen "10×" is almost the color of its background, so it looks disabled. In the light theme the islands' graphs are cream lines on white, with pale labels and no grid.

### For the owner to decide

- **The notebook hides a followed spider.** At 1280×720, "Follow one" with the notebook open brings the spider to the middle of the window, behind the notebook. At 375×667 its card is hidden too. Should the camera keep it in the part of the picture that shows?
- **At 10× the camera doesn't keep up.** Over eight minutes of world 1, following one spider after another, the spider was outside the window or under a panel in 19% of frames at 1280×720, and 25% at 375×667. That includes the camera's journey to each new spider. At 1× it was about 1%.

### What was tried

- The built page for nine hours of world time at 10×, in a strong wind with the fish off and the notebook open, drawing only at the end. It didn't slow down, and its heap grew by 1 MB. The figures still fit at 1280×720 and on a phone, and at 667×375 the census still cleared "Long Holm". At 1110 pixels wide the meadow's flights ran up to Long Holm's, and the axis's last label, "1024", was slightly cut.
- Every spider of world 5 followed to its death at 10×, in a strong wind and in a calm with no fish, about 15,000 in all. The cards that said eaten or drowned were exactly as many as the flights lost.
- The field guide's suggestions. In 40 worlds after ten minutes, all 120 islands were more timid than their meadow, and 110 were blue. Towing brought spiders to the islands in each wind, though a third or more of the meadow's fliers were lost on the lake.
- Sixteen odd world numbers, such as "007", "１２", "1e3", 2³² + 1 and 400 digits. Each was read rightly or refused.
- Keys with Caps Lock and with Shift, and after a click on a switch or the census. A drag over a panel and out of the window. Windows from 900×1 to 5120×1440, the largest at twice the pixel density.
- Not tried: a real GPU, a real phone, a screen reader, or any browser but Chromium. Touches and high contrast were Chromium's emulations.
