// Finds the band that a total is in.

import ../counted { Band, Points, Problem }

// Two bands that start at the same total would make the answer depend on their order.
pub fn check(bands: [Band]) fails Problem {
  var starts = Set<Points>()
  for band in bands {
    if starts.has(band.from) { fail :duplicate_band(band.name) }
    starts.add(band.from)
  }
}

pub fn highest_reached(bands: [Band], total: Points) -> Band? {
  bands.filter(band => band.from <= total).max_by(band => band.from)
}
