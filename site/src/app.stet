// The page: it finds a GPU, and moves the world on and draws it at each frame.
import browser
import gpu
import graphics
import page
import ./draw/painter { Painter }
import ./panels/places { CensusPanel, IslandNames }
import ./panels/controls { Controls }
import ./panels/experiment { Setup }
import ./panels/followed { Marker, SpiderCard }
import ./panels/notebook { Notebook }
import ./meadow/flight
import ./meadow/life
import ./meadow/world { World }
import ./rules/colony { Colony }
import ./session
import ./session/hand
import ./session/hints
import ./session/pace
import ./session/study
import ./session/viewpoint

// Nothing on the page goes around these functions, so their claims cover every launch.
claim never uses Colony.launch except [flight.tiptoe]
claim never uses flight.tiptoe except [life.live]
claim never uses life.live except [World.advance]

// The same goes for silk: only these make it, spend it, drop it or wear it away.
claim never uses Colony.feed except [World.new, life.live]
claim never uses Colony.pay_out except [flight.tiptoe]
claim never uses Colony.settle except [life.live]
claim never uses Colony.remove except [World.remove]
claim never uses World.remove except [life.live]
claim never uses Colony.weather except [World.advance]

// And for boldness: after the founders, every spider has a mother.
claim never uses Colony.add_founder except [World.new]
claim never uses Colony.hatch except [life.live]

// A hidden tab gets no frames, so the gap between two is limited.
const longest_frame_ms = 100.0

var screen: HTMLCanvasElement? = none
var has_gpu: Bool? = none

// A browser may take its GPU away, as after a long sleep, and then have none for a while.
task find_gpu {
  loop {
    @has_gpu = await gpu.start()
    if @has_gpu == true {
      await gpu.lost()
      @has_gpu = none
    }

    await sleep(2s)
  }
}

task play {
  run while @has_gpu == true and @screen is some(canvas)

  painter = Painter()
  var last_frame = await Window.next_frame()
  loop {
    now = await Window.next_frame()
    graphics.resize_to_display(canvas)
    session.tick(
      (min(now - last_frame, longest_frame_ms) * 1000.0).round().to_int_clamped() * 1us,
      F32(max(canvas.width, 1)) / F32(max(canvas.height, 1)),
    )
    painter.draw(canvas, viewpoint.camera, study.seen, study.terrarium.balloon)
    last_frame = now
  }
}

// The shore is kept above the panels. It doesn't move for a card or the notebook, which come and
// go.
task measure_panels {
  run while viewpoint.followed is none and not study.shows_notebook

  await next_draw()
  await page.watch_rect("main > footer", found => if found is some(box) {
    viewpoint.make_room(box.y)
  })
}

view Page() {
  <main class="dark" on.keydown={controls.press_key(event)}>
    <canvas
      role="img"
      aria-label="Spiders drift on silk between a meadow and three islands in a lake."
      on.mount={@screen = element}
      on.pointerdown={hand.press(event)}
      on.pointermove={hand.move(event)}
      on.pointerup={hand.lift(event)}
      on.pointercancel={hand.leave(event)}
      on.pointerleave={hand.leave(event)}
      on.wheel.prevent={hand.turn_wheel(event)}
    ></canvas>
    <header>
      <h1>"Spiderlings on the Air"</h1>
      if @has_gpu == false {
        <p>"This page needs WebGPU."</p>
      } else if pace.is_paused {
        <p>"The meadow is paused."</p>
      } else if not hand.keys_hold_balloon and hints.next is some(hint) {
        <p>{hint}</p>
      }
      if @has_gpu == true and hand.keys_hold_balloon {
        <p>"The arrows move the balloon. F follows the nearest spider, and B lets go."</p>
      }
      <Setup/>
    </header>
    <IslandNames/>
    if viewpoint.followed is some(subject) and subject.is_alive() { <Marker subject={subject}/> }
    if study.shows_notebook { <Notebook/> }
    <footer>
      <CensusPanel/>
      if viewpoint.followed is some(subject) { <SpiderCard subject={subject}/> }
      <Controls/>
    </footer>
  </main>
}
