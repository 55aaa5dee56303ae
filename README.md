# Spiderlings on the Air

A meadow by a lake with three small islands, drawn in the browser by WebGPU. A hungry or crowded
spiderling climbs a stem, lets out silk, and waits until the breeze and the air's charge can lift it.
It can't steer. Its threads silver the grass where it lands, and if it comes down on the lake, a fish
will probably have it.

Stretches of the meadow wither in turn, so leaving pays there. On an island it's usually fatal. Bold
spiders are orange and timid ones are blue, and after a few minutes the islands tend to turn blue.

- **Your pointer is a balloon.** Wave it or hold it down to charge it, lift a hillside's spiders, and tow them where you like.
- **Tap a spider** to follow it, and see its urge against its fear, and its lift against its weight.
- **Scroll or pinch** to zoom. To pan, use the arrow keys or two fingers, or hold the balloon at an edge.
- **Hurry time** to watch the generations pass. If your browser asks for less motion, the page starts paused.

```sh
stet run     # serves it at http://127.0.0.1:8080
stet prove   # proves the rules
stet test    # runs the tests, which takes a few minutes since some draw on a software GPU
```

## The rules, which are proved

- **A spider launches only when it wants to leave and its threads can lift its weight.** One that tries goes exactly when its urge is greater than its fear and its lift is at least its weight. Nothing else adds to the number in the air, and the crowd that it feels is the true count on its patch.
- **Nothing flies for no reason.** No spider launches without silk, in still air that has no charge, with a boldness of 0, or when it's full and alone. More boldness, hunger, crowding or charge never makes one want to stay.
- **Silk is counted in whole lengths.** Every length that was ever made is in a body, in the air or on the ground, or has worn away. Only a meal makes silk, one length at most, and only weathering takes it away. The census's three figures add up to all that's left.
- **Offspring inherit their boldness with only small changes.** It runs from 0 to 100, and a spiderling hatches within 6 of its mother's.

The brief doesn't say where silk comes from or goes, so here meals make it and weather wears it away.
Threads count as in the air once they're let out. A dead spider's silk falls where it dies, and silk
on the lake counts as on the ground.

## What's only tested

- That the world gives the rules the air where a spider stands, launches it from the tip of a stem, and drops its silk where it lands.
- That flights end, the spiders neither die out nor overrun the meadow, and the islands grow more timid than the meadow. These are runs of some minutes, from up to three seeds.
- The weather, the balloon, the camera, and the words and figures on the page.
- The picture. Page tests look for the sky, sun, reflections, grass, stems, spiders, silk in the air and on the grass, thundercloud, sparks, midges, fish and balloon. Night, the flower heads and the ripples have only been looked at.

It has only been run on a software GPU, so its frame rate on a real one is unmeasured.

## The code

| In site/src | |
|-|-|
| rules/ | Meals, silk and boldness, in whole numbers. Other modules can only change them through a `Colony`. |
| meadow/ | The land, the weather, and how spiders move. Start with world.stet. |
| draw/ | The shaders. Start with painter.stet. |
| panels/, session.stet, app.stet | The page, its state and its input. |

The page uses Stet's look, data table, icons, dialog, tooltips, shortcuts and gestures. It leaves out
extra/zoomable, which would stretch the canvas's pixels and take the drag that rubs the balloon, and
toasts, since the census already shows what changes.
