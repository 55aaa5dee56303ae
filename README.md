# Spiderlings on the Air

This is a small world in which to watch spiders evolve, and to experiment on them. It's a meadow by
a lake with three islands, drawn in the browser by WebGPU.

A hungry or crowded spiderling climbs a stem, waits until the breeze and the air's charge could lift
it, and lets out silk. It can't steer. Its threads silver the grass where it lands, and if it comes
down on the lake, a fish will probably have it.

Stretches of the meadow wither in turn, so leaving pays there. The islands stay green, and leaving
one is riskier. In the first ten minutes of world 1, fish take 200 of the islands' 468 fliers (43%),
and 518 of the meadow's 3,071 (17%). Bold spiders are orange and timid ones are blue, and after a
few minutes the islands tend to turn blue.

## Running it

Run `stet run` in this folder, and open http://127.0.0.1:8080 in a browser that has WebGPU. The
page's field guide suggests things to try, and lists the keys.

### An experiment: is it worth being bold in a meadow that never withers?

1. Press P to pause, unless the page is paused already, and N to open the notebook. From here on,
   don't click on the picture or press B, which would disturb the spiders.
2. Turn off "Seasons", leave the world number at 1, and click "Start again". The Meadow's graph
   reads "Average 58" and "Control 57". Those are its spiders' boldness, out of 100, and the same
   figure in a twin world that still has its seasons.
3. Click "10×", and watch the Meadow's solid line sink below the dashed one. The graph's time axis
   doubles as the run grows. When it ends at 16 minutes, which takes about 50 seconds, press P.
4. Wherever you paused on that axis, the average now reads from 27 to 37, and the control from 49 to
   57. Without seasons, the meadow has turned timid.

Chance alone can part a world from its twin, so try the same steps in worlds 2 and 3.

## The rules

The rules for launching, for counting silk and for inheriting boldness are under
[What is proved](#what-is-proved).

### The world and its conditions

- A world has a number from 1 to 9999, and opens 14 seconds after its founders. The same number and
  conditions give the same history, at any speed or frame rate, if there's no balloon and no
  condition changes.
- Time can be paused, or hurried to 3× or 10×. If your browser asks for less motion, the page starts
  paused.
- Meals make silk, and weather wears it away. Threads count as in the air once they're let out, and
  silk on the lake counts as on the ground.
- The world's two edges may differ in height. A flier that's blown into the higher one lands where
  it meets the hillside.
- The wind is calm (none), ordinary or strong (double). It moves the spiders, their eddies, the
  stems, the grass, the threads and the ripples. The clouds keep their pace.
- With the seasons off, the whole meadow is as green as the islands. Wind and greenness ease to a
  new setting over three seconds of the world's time.
- With the fish off, a spider on the lake sails until it's ashore, or drowns after 30 seconds on the
  water. If the fish come back, they take at once any that has been there for over three seconds.

### The balloon

- Your pointer is a balloon. Once it's charged, it lifts a hillside's spiders and tows them where
  you like. With only a keyboard, press B to hold it, and move it with the arrow keys.
- Pressing it charges it, even for a tap, and so does holding it by the keys. A finger that's alone
  on the picture is a press, even just before or after a pinch.
- Waving it charges it too, but only while the notebook is closed. Any charge that it already had
  when the notebook opened leaks away as usual.
- Only the pointer's own movement across the window is waving. Zooming, panning and following add no
  charge under a still pointer.
- The balloon is felt once the world takes a step with any charge on it, so charge that comes and
  goes during a pause isn't felt. The notebook then gives that time since the founders, as in
  "Balloon first felt at 2:05", and each graph marks it with a balloon on a dotted string. Later
  uses add nothing, and only starting again clears the words and the marks.

### Looking around, and following a spider

- Scroll or pinch to zoom. To pan, use the arrow keys or two fingers, or hold the balloon at an
  edge.
- Tap a spider to follow it, and its card shows its urge against its fear, and its lift against its
  weight. While the keys hold the balloon, F follows the spider that's nearest to it.
- A pinch keeps following a spider, and a slide lets it go. Two fingers slide once each is over 10
  pixels from where it was when the second landed, in directions less than a right angle apart.
  Anything else is a pinch.
- The open notebook may hide a followed spider, and at 10× the camera may trail it.

### The notebook

- The notebook opens by its button or by N. For each place it shows the spread of boldness in ten
  bands, how many of its spiders were born elsewhere, how the flights from it have ended, and a
  graph of its average boldness beside the control's.
- The control is an unseen twin that grows from the same founders, under ordinary conditions and
  with no balloon.
- A graph has a reading from every five seconds since the founders, so a place that's empty for less
  time may show no gap. Each change of a condition adds a mark, which is a plain upright line.
- The meadow is one place, on both sides of the lake. A spider that's adrift belongs to no place,
  and its flight counts for the place that it left. Sailing ashore is landing, and being eaten or
  drowning is being lost.
- "Count afresh" begins the flight counts of all four places again, and heads them with the time
  since the founders, as in "Flights from here since 8:32". The count goes on until the next press,
  or until you start again. The press changes nothing else.
- A flight that's adrift at that press carries over, under "Launched" and "Still adrift", and its
  end is counted when it comes. So a place only reads all zeros if none of its fliers is out.
- "Start again" takes a world's number, in digits. The conditions, the speed, the pause and the
  camera are kept, following stops, and all records begin again.

### The page and its picture

- The window should be at least 320×480, or at least 568×320. In any such window, with or without a
  touch screen, the page opens with every figure and button showing, and with no panel over an
  island or its name. The shore is raised as far as the panels need. An upright window may show only
  part of the world.
- With high-contrast colors forced on, the panels use the system's colors, in a light theme or a
  dark one. A graph's lines and marks are then told apart by their shapes.
- The hint under the title suggests the first thing that you haven't tried: rubbing the balloon,
  hurrying time, and then the notebook.
- Spiders are drawn smaller in an island's grass, and threads are drawn shorter and fainter where
  many huddle at the balloon. Neither changes what happens.
- The clouds' shapes, the ripples and the sparks may change in one frame when the weather's clock
  starts over, which is every 100 days.

## What is proved

`stet prove` proves all of this, under all conditions.

**Launching**

- A spider on tiptoe launches exactly when its urge is greater than its fear and its lift is at
  least its weight, in the air at its stem's tip at that moment. The crowd that it feels is the true
  count on its patch. Nothing else puts a spider in the air, and none is adrift that hasn't
  launched.
- No spider launches without silk, in still air that has no charge, with a boldness of 0, or when
  it's full and alone. More boldness, hunger, crowding or charge never makes one want to stay, and
  more threads, wind or charge never hold one down.
- A spider only lets silk out on tiptoe, a length at a time, while it wants to go and the air at
  that moment could lift it on all the silk that it has.
- A followed spider's urge, fear, lift and weight are those of this launch rule, and each of its
  bars is marked to light exactly when its half of the rule is met.

**Silk**

- Silk is counted in whole lengths. Every length that was ever made is in a body, in the air or on
  the ground, or has worn away. Only a meal makes silk, one length at most, and once the founders
  have been fed, each length takes a midge. Only weathering takes silk away.
- A flier keeps its threads until it lands, and then they all fall on that patch. A dead spider's
  silk falls on the patch where it dies.
- The census's counts of the silk in bodies, in the air and fallen are true, and add up to all
  that's left. The picture is handed one thread for each length in the air or on the ground.

**Spiders and places**

- Boldness runs from 0 to 100, and never changes in a spider's life. A spiderling has its mother's,
  plus a roll of its own from -6 to 6, as far as that range allows.
- One spider's turn changes no other's meals, silk, boldness or patch.
- A founder is born where it starts, and a spiderling where its mother stands. A birthplace never
  changes. A place's ten bands and its count of those born elsewhere are the true ones, and leave
  out any spider that's adrift.

**Flights**

- Every launch is counted once, for the place that it left, and is under exactly one outcome: landed
  there, landed elsewhere, lost or still adrift. Those still adrift add up to the census's figure,
  which is the true one.
- Only a spider that's sailing is ever lost. With the fish off, none comes for it, and it isn't lost
  until it has sailed for 30 seconds.
- Counting afresh drops just the flights that have ended, and leaves the world, its control, and the
  graphs' readings and marks exactly as they were. A place's outcomes still add up to its launches,
  and none is below zero. Neither time nor a change of conditions begins a new count, and a new
  world has none.

**The control**

- The control and its readings are exactly those of the world with that number, left alone under
  ordinary conditions. Nothing that you do alters its history, except starting again.
- A world is exactly its control, and has the same readings, if its conditions have always been
  ordinary and the balloon isn't recorded as felt. That record is made at the first step that begins
  with any charge on the balloon, has that step's time, and then never changes.

## Where the proofs stop

- They take on trust the formulas for the weather, the air at a place, a stem's tip, the patch that
  a point is on and the place that a patch belongs to. The formulas for urge, fear, lift and weight
  are the launch rule itself, so a wrong number in one is only caught if it breaks a limit above,
  such as that no spider launches in still air with no charge.
- They're about the world as it's made and stepped. The page has its world in a `Terrarium`, through
  which it can only let time pass, move the balloon, change the conditions and count the flights
  afresh. The compiler checks that only the proved code can launch, feed, land, hatch or kill a
  spider, or spend its silk.
- They don't cover where a flier comes down.
- They say nothing of a step that panics. Checks at run time see to it that indexes are in range,
  that a spider which sets out is on a patch with a stem, that none stands on open water, and that
  no chance is over 1.
- They end at the figures and lists that the panels and shaders are given. The picture and a
  spider's card are of a copy of the world, between its last two steps. The proofs say that the copy
  has the same meals, silk and boldness, but not where it puts things.

## What is only tested

`stet test` runs these tests. It takes some minutes, since the page's tests run in Chromium.

**The world**

- The air that a spider feels, a stem's tip and the edges of the patches match figures that were
  worked out by hand. The weather and the midges have tests too.
- The dice are fair, so each change in boldness is as likely, and every place starts with the same
  mix of spiders.
- A step gives each spider one turn, and does nothing else to it. A spider sets out, lets out silk,
  gives up, breeds and dies when it should, and can wander from any shore.
- A flier can't steer. A spider only sails on the lake, its 30 seconds begin when it meets the
  water, and with the fish off it then drowns.
- No spider jumps. Jumps are looked for in runs from one seed: with no balloon, with one that's
  swung about, and as the weather starts over.
- Flights end, the spiders neither die out nor overrun the meadow, and the islands grow more timid
  than the meadow. These are runs of some minutes, from up to three seeds.
- Each condition does what it should, and eases in. Without seasons the meadow grows timid in worlds
  1 to 3, and world 1 gives the figures of the experiment above.
- A history is the same at any speed and frame rate, silk wears away at the same rate when time is
  hurried, and motion is smooth between steps.
- A world that differs from its control has the same founders, and keeps pace with it. After "Count
  afresh", a world goes on as it would have without the press.

**The page**

- The panels show the right words and figures. That covers each place's number of spiders and its
  averages, the census's table, the graphs with their gaps and marks, the hints, starting again, and
  the notebook's words about the balloon.
- The "Count afresh" button works and heads the counts, and closing the notebook keeps them.
- A spider's card is kept up to date, and says truly how it died.
- The keys, the speeds, the camera and the balloon work. Crossing the picture with the notebook open
  doesn't charge the balloon, and nor does moving the camera under a still pointer, in some fixed
  runs and some random ones. A pinch keeps following a spider, and a slide lets it go.
- The page opens with its islands in the clear in about fifty sizes of window, and the notebook fits
  a phone.
- The panels' words, shapes and chosen buttons show in forced colors, in Chromium's light and dark
  themes. `stet test --scripts` adds this test, which needs Python.

**The picture**

- Tests read its pixels for the sky by day and night, the weather, the lake, the plants, the
  creatures, the silk and the balloon. They also look for grass on the islands, a still lake in a
  calm, and no blot at the balloon.
- That flowers close and that silk silvers the grass are tested of the shaders' formulas, on the
  CPU.

## Known limits

- There's one open bug: holding down P, N or B switches it at every repeat of the key.
- The page hasn't been tried on a real GPU, on a real phone, with a screen reader, or in any browser
  but Chromium. So its frame rate is unmeasured, and the GPU, touches and forced colors were all
  emulated.
- A world's history isn't known to be the same from one browser or machine to another.

## The code

| In site/src | What it's for |
|-|-|
| rules/ | It keeps meals, silk, boldness, places and the count of flights, in whole numbers, which other modules can only change through a `Colony`. |
| meadow/ | It has the land, the weather, and how spiders move. Start with world.stet. The page reaches the world through terrarium.stet, which keeps the balloon, and steps the world and its control a tenth of a second at a time. |
| session/ | It holds what the page knows. study.stet has the terrarium, its latest records and whether the notebook is open. hand.stet takes the pointer and the keys, viewpoint.stet has the camera and the followed spider, pace.stet has the speed, and hints.stet has the hint. |
| session.stet | It says what happens at each frame, and on starting again. |
| camera.stet | It works out which part of the world the window shows. |
| panels/ | It has the words and buttons over the picture, which share parts.stet. |
| draw/ | It has the shaders. Start with painter.stet. |
| app.stet | It lays out the page, finds a GPU and runs the frames. |

A file's tests are beside it, and those in app.tests look at the picture. What tests share is in the
files named helpers.tests. The test of forced colors is test/forced_colors.py.

The page uses Stet's look, data table, icons, dialog, tooltips, shortcuts and gestures. It leaves
out extra/zoomable, which would stretch the canvas's pixels and take the drag that rubs the balloon,
and toasts, since the census already shows what changes. The notebook isn't a dialog or a sheet,
which would shut off the speeds and the balloon while it's open. It has no tabs, so that the places
can be compared, and no panes, since it floats over the picture. Each place's flights are a list on
its page, and not a table.
