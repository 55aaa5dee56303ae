# Spiderlings on the Air

A meadow by a lake with three small islands, drawn in the browser by WebGPU. A hungry or crowded
spiderling climbs a stem, waits until the breeze and the air's charge could lift it, and lets out silk.
It can't steer. Its threads silver the grass where it lands, and if it comes down on the lake, a fish
will probably have it.

Stretches of the meadow wither in turn, so leaving pays there. The islands stay green, and leaving one
is riskier: in ten minutes of world 1, fish took 200 of 468 island fliers (43%), and 518 of the
meadow's 3,071 (17%). Bold spiders are orange and timid ones are blue, and after a few minutes the
islands tend to turn blue.

- **Your pointer is a balloon.** Hold it down to charge it, or wave it while the notebook is closed. Lift a hillside's spiders, and tow them where you like.
- **Only the pointer's own movement across the window is waving.** Zooming, panning and following add no charge under a still pointer.
- **Tap a spider** to follow it, and see its urge against its fear, and its lift against its weight.
- **Scroll or pinch** to zoom. To pan, use the arrow keys or two fingers, or hold the balloon at an edge.
- **A pinch keeps following a spider, and a slide lets it go.** Two fingers slide once each is over 10 pixels from where it was when the second landed, in directions less than a right angle apart. Anything else is a pinch. A finger that's alone on the picture, even just before or after a pinch, presses the balloon.
- **With only a keyboard,** press B to hold the balloon, move it with the arrow keys, and press F to follow the spider nearest to it.
- **Hurry time** to watch the generations pass. If your browser asks for less motion, the page starts paused.
- **Open the notebook,** with its button or N, to see why the islands turn timid and to ask "what if?".

The window should be at least 320×480, or at least 568×320. In any such window, with or without a touch
screen, the page opens with every figure and button showing, and no panel over an island or its name.
The shore is raised as far as the panels need. An upright window may show only part of the world.

With high-contrast colors forced on, the panels use the system's colors, in a light theme or a dark
one. A graph's lines and marks are then told apart by their shapes.

```sh
stet run     # serves it at http://127.0.0.1:8080
stet prove   # proves the rules
stet test    # runs the tests, which takes a few minutes since some draw on a software GPU
stet test --scripts   # also checks high-contrast colors, which needs Python
```

## The notebook

For each place it shows the spread of boldness in ten bands, how many of its spiders were born
elsewhere, how the flights from it have ended, and a graph of its average boldness.

- **A spider adrift belongs to no place,** and its flight counts for the place that it left. The meadow is one place, on both sides of the lake. Sailing ashore is landing, and being eaten or drowning is being lost.
- **"Count afresh"** begins the flight counts of all four places again, and heads them with the world's time since the founders, as in "Flights from here since 8:32". The count goes on until the next press, or until the viewer starts again. It changes nothing in the world, its control, the graphs or the bands.
- **A flight that's still adrift at the press carries over,** as launched and still adrift, and its end is counted when it comes. So a place only reads all zeros if none of its fliers is out.
- **The wind** is calm (none), ordinary or strong (double). It moves the spiders, their eddies, the stems, the grass, the threads and the ripples. The clouds keep their pace.
- **With the seasons off,** the whole meadow is as green as the islands. Wind and greenness ease to a new setting over three seconds of the world's time.
- **With the fish off,** a spider on the lake sails until it's ashore, or drowns after 30 seconds on the water. If they come back, they take at once any that has been there for over three seconds.
- **The control** is an unseen twin that grows from the same founders, under ordinary conditions and with no balloon.
- **A graph** has a reading from every five seconds since the founders, so a place that's empty for less time may show no gap. Each change of a condition adds a mark, which is a plain upright line.
- **While the notebook is open, waving doesn't charge the balloon.** Only pressing it, even for a tap, or holding it by the keys does. Any charge that it already had leaks away as usual.
- **Once the world has taken a step with any charge on the balloon,** the notebook says so, as in "Balloon first felt at 2:05", and each graph gets a balloon on a dotted string at that time since the founders. Later uses add nothing, and only starting again clears them. Charge that comes and goes during a pause isn't felt.
- **Starting again** takes a world number from 1 to 9999, in digits. Conditions, speed, pause and the camera are kept, following stops, and all records begin again. A world opens 14 seconds after its founders.
- **The same number and conditions give the same history,** at any speed or frame rate, if there's no balloon and no condition changes.

The hint under the title suggests the first thing that the viewer hasn't tried: rubbing the balloon,
hurrying time, and then the notebook. Spiders are drawn smaller in an island's grass, and threads are
drawn shorter and fainter where many huddle at the balloon. Neither changes what happens.

## Settled by the owner

- Meals make silk, and weather wears it away.
- The world's two edges may differ in height. A flier that's blown into the higher one lands where it meets the hillside.
- The clouds' shapes, the ripples and the sparks may change in one frame when the weather's clock starts over, which is every 100 days.
- "Launched" includes the flights that were adrift when "Count afresh" was pressed.
- The open notebook may hide a followed spider.
- At 10× the camera may trail a followed spider.

## The rules, which are proved

These hold under all conditions.

- **A spider launches only when it wants to leave and its threads can lift its weight.** One on tiptoe goes exactly when its urge is greater than its fear and its lift is at least its weight, in the air at its stem's tip at that moment. The crowd that it feels is the true count on its patch. Nothing else puts a spider in the air, and none is adrift that hasn't launched.
- **Nothing flies for no reason.** No spider launches without silk, in still air that has no charge, with a boldness of 0, or when it's full and alone. More boldness, hunger, crowding or charge never makes one want to stay, and more threads, wind or charge never hold one down.
- **Silk is counted in whole lengths.** Every length that was ever made is in a body, in the air or on the ground, or has worn away. Only a meal makes silk, one length at most, and once the founders have been fed, each length takes a midge. Only weathering takes silk away.
- **A spider tests the air before it spends silk.** It only lets silk out on tiptoe, a length at a time, while it wants to go and the air at that moment could lift it on all the silk that it has. That it then does let some out is only tested.
- **Silk falls where its spider is.** A flier keeps its threads until it lands, and then they all fall on that patch. A dead spider's silk falls on the patch where it dies.
- **Offspring inherit their boldness with only small changes.** It runs from 0 to 100, and never changes in a spider's life. A spiderling has its mother's, plus a roll of its own from -6 to 6, as far as that range allows.
- **One spider's turn changes no other's** meals, silk, boldness or patch.
- **Every launch is counted once,** for the place that it left, and is under exactly one outcome: landed there, landed elsewhere, lost or still adrift. Those still adrift add up to the census's figure. Only a spider that's sailing is ever lost.
- **Counting afresh drops just the flights that have ended.** From then on a place counts the flights that have ended since the press and those still adrift, which add up to its launches. No figure is below zero. Neither time nor a change of conditions begins a new count, and a new world has none.
- **Pressing "Count afresh" leaves the world, its control, their readings and the marks exactly as they were.** That the world then goes on as it would have is only tested.
- **A founder is born where it starts,** and a spiderling where its mother stands. A birthplace never changes. A place's ten bands and its count of those born elsewhere are the true ones, and leave out any spider that's adrift.
- **Nothing that the viewer does alters the control's history, except starting again.** The control and its readings are exactly those of the world with that number, left alone under ordinary conditions.
- **A world is exactly its control, and has the same readings,** if its conditions have always been ordinary and the balloon isn't recorded as felt. That record is made at the first step that begins with any charge on the balloon, has that step's time, and then never changes. That the notebook shows it is only tested, as is that any other world has its control's founders and keeps pace with it.
- **With the fish off,** no fish comes for a sailing spider, and it isn't lost until it has sailed for 30 seconds. That it then drowns is only tested.
- **The census's counts of silk and of spiders adrift are true.** The silk in bodies, in the air and fallen adds up to all that's left. The picture is handed one thread for each length in the air or on the ground. Each place's number of spiders and its averages are only tested.
- **A followed spider's urge, fear, lift and weight are those of the launch rule,** and each bar is marked to light exactly when its half of the rule is met. That its card is kept up to date is only tested.

Threads count as in the air once they're let out, and silk on the lake counts as on the ground.

### Where the proofs stop

- They take on trust the formulas for the weather, the air at a place, a stem's tip, the patch that a point is on and the place that a patch belongs to. The formulas for urge, fear, lift and weight are the launch rule itself, so the proofs only catch a wrong number in one if it breaks a limit such as "Nothing flies for no reason".
- They're about the world as it's made and stepped. The page has its world in a `Terrarium`, through which it can only let time pass, move the balloon, change the conditions and count the flights afresh. The compiler checks that only the proved code can launch, feed, land, hatch or kill a spider, or spend its silk. That a step gives each spider one turn, and does nothing else to it, is only tested.
- They don't cover where a flier comes down. That a spider only sails on the lake, and that its 30 seconds begin when it meets the water, are only tested.
- They say nothing of a step that panics. Indexes, that a spider which sets out is on a patch with a stem, that none stands on open water, and that no chance is over 1 are checked at run time.
- The picture and a followed spider's card are of a copy of the world, between its last two steps. That the copy has the same meals, silk and boldness is proved, and where it puts things is only tested.
- They end at the figures and the lists. What the panels and the shaders make of those is only tested.

## What's only tested

- The air that a spider feels, a stem's tip and the edges of the patches, against figures worked out by hand.
- That the dice are fair, so each change in boldness is as likely, and that every place starts with the same mix of spiders.
- When a spider sets out, gives up, breeds and dies, that it can wander from any shore, and that each gets one turn in a step.
- That silk wears away at the same rate when time is hurried, and that a spider's card says truly how it died.
- That a flier can't steer, and that no spider jumps. Jumps are looked for in runs from one seed: with no balloon, with one that's swung about, and as the weather starts over.
- That flights end, the spiders neither die out nor overrun the meadow, and the islands grow more timid than the meadow. These are runs of some minutes, from up to three seeds.
- What each condition does, that it eases in, and that the meadow grows timid without seasons, in worlds 1 to 3.
- That a world's history is the same at any speed and frame rate, and that motion is smooth between steps. It's not known to be the same from one browser or machine to another.
- The averages, the graphs with their gaps and marks, starting again, the hints, and the notebook's keys and its fit on a phone.
- The "Count afresh" button and its headings, that closing the notebook keeps the count, and that a world goes on as it would have without the press.
- What charges the balloon: that crossing the picture with the notebook open doesn't, and nor does moving the camera under a still pointer. These are some fixed runs and some random ones.
- The notebook's words about the balloon, and their marks.
- That a pinch keeps following a spider, and a slide lets it go, with emulated fingers.
- That the page opens with its islands in the clear, in about fifty sizes of window.
- That the panels' words, shapes and chosen buttons show in forced colors. test/forced_colors.py measures them in Chromium's light and dark themes.
- The weather, the midges, the balloon, the keys, the camera, the census's table, and the words and figures on the page.
- The picture. Page tests look for the sky, sun, high clouds, reflections, waves, glitter, grass, stems, three kinds of flower head, spiders, silk in the air and on the grass, its sheen, thundercloud, sparks, midges, fish, their rings and the balloon, and at night for the dark, the moon and the stars. They also look for grass on the islands, a still lake in a calm, and no blot at the balloon. That flowers close and that silk silvers the grass are tested of the shaders' formulas, on the CPU.

It has only been run on a software GPU, so its frame rate on a real one is unmeasured.

## The code

| In site/src | |
|-|-|
| rules/ | Meals, silk, boldness, places and the count of flights, in whole numbers. Other modules can only change them through a `Colony`. |
| meadow/ | The land, the weather, and how spiders move. Start with world.stet. The page reaches it through terrarium.stet, which steps it and its control a tenth of a second at a time. |
| draw/ | The shaders. Start with painter.stet. |
| panels/, session.stet, fingers.stet, app.stet | The page, its state and its input. |

The page uses Stet's look, data table, icons, dialog, tooltips, shortcuts and gestures. It leaves out
extra/zoomable, which would stretch the canvas's pixels and take the drag that rubs the balloon, and
toasts, since the census already shows what changes. The notebook isn't a dialog or a sheet, which
would shut off the speeds and the balloon while it's open. It has no tabs, so that the places can be
compared, and no panes, since it floats over the picture. Each place's flights are a list on its page,
and not a table.
