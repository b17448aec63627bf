// A claim that compares two calls of `select`. Nothing calls this, and users can't import it.

import ./counted { Result, Rules, select }

// Asking for places never changes which results count.
pub fn places_change_no_status(results: [Result], rules: Rules, places: Int?) -> Bool {
  claim if succeeds { result }

  select(results, Rules { ..rules, places }).statuses == select(results, rules).statuses
}
