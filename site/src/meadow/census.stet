// A count of the spiders and their silk, for the viewer to read.
import fields
import ../rules/colony { Colony }
import ../rules/place { Place, place_of }

// The averages are none for a place that has no spiders.
pub data Population { place: Place, spiders: Int, boldness: Int?, generation: Int? }
pub Population is fields.Fields

pub data Census {
  populations: List<Population>,
  aloft: Int,
  silk_in_bodies: Int,
  silk_in_air: Int,
  silk_fallen: Int,
}

pub fn Census.new(colony: Colony) -> Census {
  // The three figures that the viewer sees are all the silk that's been made and hasn't worn away.
  claim result.silk_in_bodies + result.silk_in_air + result.silk_fallen
    == colony.made - colony.weathered

  // Each is under its own name.
  claim result.silk_in_air == colony.spiders.sum(one => one.threads)
  claim result.silk_fallen == colony.fallen.sum()
  claim result.aloft == colony.spiders.count(one => one.patch is none)

  Census {
    populations: Place.all.map(place => population_of(place, colony)),
    aloft: colony.aloft(),
    silk_in_bodies: colony.spiders.sum(one => one.silk),
    silk_in_air: colony.spiders.sum(one => one.threads),
    silk_fallen: colony.fallen.sum(),
  }
}

fn population_of(place: Place, colony: Colony) -> Population {
  residents = colony.spiders.filter(one => one.patch is some(patch) and place_of(patch) == place)
  Population {
    place,
    spiders: residents.size,
    boldness: average(residents.sum(one => one.boldness), residents.size),
    generation: average(residents.sum(one => one.generation), residents.size),
  }
}

fn average(total: Int, count: Size) -> Int? {
  if count == 0 { none } else { (total + count / 2) / count }
}
