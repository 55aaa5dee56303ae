// A count of the spiders and their silk, for the viewer to read.
import fields
import ../rules/colony { Colony, adrift_from }
import ../rules/flights { Flights }
import ../rules/place { Place, place_of }
import ../rules/spider { Spider }

pub const band_count = 10

// The viewer began to count flights afresh at this time since the founders, when the colony had
// counted these for each place.
pub data Recount { time: Duration, flights: List<Flights> } where flights.size == Place.all.size

// One place's figures. `boldness` and `generation` are averages, which are none if it has no
// spiders. `bands` counts its spiders by boldness, from 0–9 up to 90–100, and `adrift` counts those
// that have launched from it and are still in the air or on the lake. `flights` leaves out those
// that ended before a recount.
pub data Survey {
  place: Place,
  spiders: Int,
  boldness: Int?,
  generation: Int?,
  bands: List<Int>,
  born_elsewhere: Int,
  flights: Flights,
  adrift: Int,
}

pub Survey is fields.Fields

spec fn stands_on(place: Place, one: Spider) -> Bool {
  one.patch is some(patch) and place_of(patch) == place
}

pub spec fn Survey.is_true_of(self, place: Place, colony: Colony, recount: Recount?) -> Bool {
  total = colony.flights[Int(place)]
  before = if recount is some(start) { start.flights[Int(place)] } else { Flights {} }

  @place == place
    and @bands.size == 10
    and every band, count in @bands {
      highest = if band == 9 { 100 } else { band * 10 + 9 }
      count == colony.spiders.count(
        one => stands_on(place, one) and band * 10 <= one.boldness <= highest
      )
    }
    and @born_elsewhere
      == colony.spiders.count(one => stands_on(place, one) and one.birthplace != place)
    and (recount is not none or @flights == total)
    and before.same_place + @flights.same_place == total.same_place
    and before.elsewhere + @flights.elsewhere == total.elsewhere
    and before.lost + @flights.lost == total.lost
    and @adrift == adrift_from(place, colony.spiders)
    and @flights.launched == @flights.same_place + @flights.elsewhere + @flights.lost + @adrift
}

// There's a survey for each place, in order.
pub data Census {
  surveys: List<Survey>,
  aloft: Int,
  silk_in_bodies: Int,
  silk_in_air: Int,
  silk_fallen: Int,
}

pub fn Census.new(colony: Colony, recount: Recount? = none) -> Census {
  // The three figures that the viewer sees are all the silk that's been made and hasn't worn away.
  claim result.silk_in_bodies + result.silk_in_air + result.silk_fallen
    == colony.made - colony.weathered

  // Each is under its own name.
  claim result.silk_in_air == colony.spiders.sum(one => one.threads)
  claim result.silk_fallen == colony.fallen.sum()
  claim result.aloft == colony.spiders.count(one => one.patch is none)

  // Each place's survey is its own, and every spider that's adrift is in just one of them.
  claim result.surveys.size == 4 and every place: Place {
    result.surveys[Int(place)].is_true_of(place, colony, recount)
  }

  claim result.surveys.sum(one => one.adrift) == result.aloft

  Census {
    surveys: Place.all.map(place => survey_of(place, colony, recount)),
    aloft: colony.aloft(),
    silk_in_bodies: colony.spiders.sum(one => one.silk),
    silk_in_air: colony.spiders.sum(one => one.threads),
    silk_fallen: colony.fallen.sum(),
  }
}

fn survey_of(place: Place, colony: Colony, recount: Recount? = none) -> Survey {
  claim result.is_true_of(place, colony, recount)

  residents = colony.spiders.filter(one => one.lives_on(place))
  total = colony.flights[Int(place)]
  Survey {
    place,
    spiders: residents.size,
    boldness: average(residents, one => one.boldness),
    generation: average(residents, one => one.generation),
    bands: List.filled_by(band_count, band => {
      colony.spiders.count(
        one => one.lives_on(place) and min(one.boldness / 10, band_count - 1) == band
      )
    }),
    born_elsewhere: colony.spiders.count(one => one.lives_on(place) and one.birthplace != place),
    flights: if recount is some(start) { total.since(start.flights[Int(place)]) } else { total },
    adrift: adrift_from(place, colony.spiders),
  }
}

pub fn average_boldness(place: Place, colony: Colony) -> Int? {
  average(colony.spiders.filter(one => one.lives_on(place)), one => one.boldness)
}

fn average(spiders: [Spider], measure: fn(Spider) -> Int) -> Int? {
  if spiders.is_empty() { none } else { (spiders.sum(measure) + spiders.size / 2) / spiders.size }
}
