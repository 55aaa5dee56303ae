// A short field guide, for a viewer who asks what they're looking at.

pub view Guide() {
  <h2>"A field guide"</h2>
  <p>
    "A hungry or crowded spiderling climbs a stem, waits until the breeze and the air's charge could "
    "lift it, and then lets out silk. It can't steer. Its threads silver the grass where it lands, "
    "but if it comes down on the lake, a fish will probably have it."
  </p>
  <p>
    <span class="bold">"Orange spiders are bold"</span>
    " and "
    <span class="timid">"blue ones are timid"</span>
    ", and the young take after their mothers. Golden specks are midges to eat, which only hatch "
    "over green grass. Violet sparks show charged air."
  </p>
  <h3>"Things to try"</h3>
  <ul>
    <li>"Hold the balloon over a hillside, and tow its spiders slowly to an island."</li>
    <li>"Run at 10× for a minute, and see whether the islands turn blue."</li>
    <li>"Then try the balloon on a blue island."</li>
    <li>"Tap a spider to follow it. Scroll or pinch to look closer."</li>
    <li>"With no pointer, press B to hold the balloon."</li>
  </ul>
}
