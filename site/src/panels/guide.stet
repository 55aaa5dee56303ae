// A short field guide, for a viewer who asks what they're looking at.

pub view Guide() {
  // Or else the focus would start at the buttons, and scroll a long guide to its end.
  <h2 tabindex="-1" autofocus>"A field guide"</h2>
  <p>
    "A hungry or crowded spiderling climbs a stem, waits until the breeze and the air's charge could "
    "lift it, and then lets out silk. It can't steer. Its threads silver the grass where it lands, "
    "but if it comes down on the lake, a fish will probably have it."
  </p>
  <p>
    <span class="bold">"Orange spiders are bold"</span>
    " and "
    <span class="timid">"blue ones are timid"</span>
    ", and the young take after their mothers. Golden specks are midges to eat, which only hatch "
    "over green grass. Violet sparks show charged air."
  </p>
  <h3>"Things to try"</h3>
  <ul>
    <li>"Hold the balloon over a hillside, and tow its spiders slowly to an island."</li>
    <li>"Run at 10× for a minute, and see whether the islands turn blue."</li>
    <li>"Then try the balloon on a blue island."</li>
    <li>"Tap a spider to follow it. Scroll or pinch to look closer, or pan to let it go."</li>
    <li>"With no pointer, press B to hold the balloon."</li>
  </ul>
  <h3>"Experiments"</h3>
  <p>
    "Open the notebook, change one condition, and start again. Then run at 10×, and compare each "
    "graph with its dashed control. The balloon disturbs an experiment, so while the notebook is "
    "open, only pressing it or holding it with B charges it. If the world has felt any charge, the "
    "notebook says when, and each graph has a little balloon at that time. Start again to clear it."
  </p>
  <ul>
    <li>"Change nothing, and read the flights. Whose fliers does the lake take most often?"</li>
    <li>
      "Turn the seasons off. If the meadow never withers, is it still worth being bold there?"
    </li>
    <li>"Turn the fish off. Do the islands still turn timid when the lake is safer?"</li>
    <li>
      "Or change a condition in the middle of a run, and press “Count afresh”, so that old flights "
      "don't bury its effect. Spiders that are still adrift stay in the new count, as launched."
    </li>
    <li>
      "Try a strong wind, and then a calm. How many of an island's spiders were born elsewhere?"
    </li>
    <li>"Repeat one in several worlds, to tell its effect from chance."</li>
  </ul>
}
