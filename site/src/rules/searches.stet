// What the search for loopholes assumes, and which of them the page lists.
import json { Json }
import ./loopholes { Loophole }
import ./money { dollar }
import ./plan { Pay, Threshold }

// Rounding alone can make a delay gain a cent, so gains under a dollar are hidden at first.
pub data Search { outlook: Threshold = 0, least_gain: Pay = dollar }
pub Search is Json

pub fn Search.keep(self, all: [Loophole]) -> List<Loophole> {
  claim every loophole: Loophole {
    result.count_of(loophole)
      == if loophole.gain < @least_gain { 0 } else { all.count_of(loophole) }
  }

  // What's listed is the top of the ranking, so a hidden gain is never larger than a listed one.
  claim if loopholes.is_ranked(all) { result.is_prefix_of(all) }
  claim all.size - result.size == all.count(loophole => loophole.gain < @least_gain)

  all.filter(loophole => loophole.gain >= @least_gain)
}
