// Takes what the private meters count beyond the main one off the households' liters.

import ./metering { Usage }
import ./units { Liters }

// Returns the usages, in the same order, with `excess` taken off as evenly as possible.
pub fn trim(usages: [Usage], excess: Liters) -> List<Usage> {
  var trimmed = copy usages, rest = excess
  if excess == 0 { return trimmed }

  // Each takes an equal part of what's left, or all that it has. The part is rounded up, so odd
  // liters come off the lightest users, and nobody ends up above a heavier one.
  for rank, usage in usages.sorted_by(usage => (usage.liters, usage.position)) {
    part = min(rest.ceil_div(usages.size - rank), usage.liters)
    trimmed[usage.position] = Usage { ..usage, liters: usage.liters - part, trimmed_liters: part }
    rest -= part
  }

  trimmed
}
