// Finds the band that a total is in.

import ../counted { Band, Points, Problem }
import ./validity { have_distinct_starts, repeats_a_start }

// Two bands that start at the same total would make the answer depend on their order.
pub fn check(bands: [Band]) fails Problem {
  claim succeeds == have_distinct_starts(bands)
  claim if fails problem {
    problem is :duplicate_band(name) and repeats_a_start(bands, name)
  }

  var starts = Set<Points>()
  for at, band in bands {
    invariant every start: Points {
      starts.has(start) == any done in 0..at { bands[done].from == start }
    }

    if starts.has(band.from) { fail :duplicate_band(band.name) }
    starts.add(band.from)
  }
}

pub fn highest_reached(bands: [Band], total: Points) -> Band? {
  bands.filter(band => band.from <= total).max_by(band => band.from)
}

// Whether two totals, in the units of Points, are on the same side of every band's line.
pub fn are_in_same_band(bands: [Band], total: i128, other: i128) -> Bool {
  bands.all(band => (band.from.units <= total) == (band.from.units <= other))
}
