// What the map, its totals and the table all need to know about a crossing.
import ../../share/units { Minute }
import ../../src/results { PlottedCrossing, Results }

pub fn is_supported(crossing: PlottedCrossing) -> Bool { not crossing.support.is_empty() }

// When the earlier of its two songs began.
pub fn minute_of(results: Results, crossing: PlottedCrossing) -> Minute {
  results.bearings[crossing.first].bearing.minute()
}
