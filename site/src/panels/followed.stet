// The card for the spider that's being followed, and the ring that marks it.
import icons { Icon }
import ../meadow/portrait { Portrait }
import ../session/viewpoint
import ./parts { IconButton, temper }

pub view Marker(subject: Portrait) {
  point = viewpoint.camera.to_window(subject.body.at).to_f64() * 100.0
  width = F64(420 / viewpoint.camera.size().x)

  <span class="marker" style.left="{point.x}%" style.top="{point.y}%" style.width="{width}%"></span>
}

pub view SpiderCard(subject: Portrait) {
  spider = subject.spider
  birthplace: Str = if spider.birthplace == :meadow {
    "the Meadow"
  } else {
    spider.birthplace.title
  }

  <section class="panel followed" aria-label="The spider that you're following">
    <div>
      <strong>{subject.story()}</strong>
      <IconButton label="Stop following" on.click={viewpoint.stop_following()}>
        <Icon name={icons.x}/>
      </IconButton>
    </div>
    <p>
      <span class={temper(spider.boldness)}>"Boldness {spider.boldness}"</span>
      ", generation {spider.generation}, born on {birthplace}"
    </p>
    if subject.is_alive() {
      <p>
        "{spider.meals.with_noun("meal", "meals")}, {subject.neighbors.with_noun("neighbor", "neighbors")}, "
        "{spider.threads} of {spider.silk + spider.threads} lengths out"
      </p>
      <Balance
        label="Urge against fear"
        push={subject.urge}
        pull={subject.fear}
        is_tipped={subject.is_willing()}
      />
      <Balance
        label="Lift against weight"
        push={subject.lift}
        pull={subject.weight}
        is_tipped={subject.is_lifted()}
      />
    }
  </section>
}

// The bar passes its middle mark when `push` is the greater.
view Balance(label: Str, push: Int, pull: Int, is_tipped: Bool) {
  <label>
    {label}
    <span class="balance" class.tipped={is_tipped}>
      <meter max={max(push + pull, 1)} value={push}></meter>
    </span>
  </label>
}
