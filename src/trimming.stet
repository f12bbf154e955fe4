// Takes what the private meters count beyond the main one off the households' liters.

import ./metering { Usage }
import ./units { Liters }

// Returns the usages, in the same order, with `excess` taken off as evenly as possible.
pub fn trim(usages: [Usage], excess: Liters) -> List<Usage> {
  proved require is_untrimmed(usages), excess <= usages.sum(usage => usage.liters)
  claim never panics
  claim is_trimmed(usages, result, excess)
  claim result.sum(usage => usage.liters) == usages.sum(usage => usage.liters) - excess
  claim if excess == 0 { result == usages }

  var trimmed = copy usages
  if excess == 0 { return trimmed }

  ranked = usages.sorted_by(usage => (usage.liters, usage.position))
  parts = even_parts(excess, ranked.map(usage => usage.liters))
  prove every j in 0..ranked.size {
    every i in 0..j { ranked[i].position != ranked[j].position }
  }

  for rank, usage in ranked {
    invariant trimmed.sum(each => each.trimmed_liters) == parts[..rank].sum()
    invariant trimmed.sum(each => each.liters) + parts[..rank].sum()
      == usages.sum(each => each.liters)
    invariant every at, each in ranked {
      is_cut_from(trimmed[each.position], each)
        and trimmed[each.position].trimmed_liters == if at < rank { parts[at] } else { 0 }
    }

    part = parts[rank]
    trimmed[usage.position] = Usage { ..usage, liters: usage.liters - part, trimmed_liters: part }
  }

  trimmed
}

// Each of `volumes`, lightest first, takes an equal part of what's left, or all that it has. The
// part is rounded up, so odd liters come off the lightest, and nobody ends up above a heavier user.
fn even_parts(excess: Liters, volumes: [Liters]) -> List<Liters> {
  proved require excess <= volumes.sum()
  proved require every j in 0..volumes.size {
    every i in 0..j { volumes[i] <= volumes[j] }
  }

  claim never panics
  claim result.size == volumes.size and result.sum() == excess
  claim every at, part in result { part <= volumes[at] }
  claim every j in 0..result.size {
    every i in 0..j {
      result[i] <= result[j] + 1 and (result[i] == volumes[i] or result[j] <= result[i])
    }
  }

  var parts = List<Liters>(), rest = excess
  for at, liters in volumes {
    invariant parts.size == at and parts.sum() + rest == excess and rest <= volumes[at..].sum()
    invariant every done, part in parts { part <= volumes[done] }
    invariant every done, part in parts {
      (part - 1) * (volumes.size - at) <= rest
        and (part == volumes[done] or rest <= part * (volumes.size - at))
    }

    part = min(rest.ceil_div(volumes.size - at), liters)
    prove volumes[at + 1..].sum() >= liters * (volumes.size - at - 1)
    parts.push(part)
    rest -= part
  }

  parts
}

pub spec fn is_untrimmed(usages: [Usage]) -> Bool {
  every at, usage in usages { usage.position == at and usage.trimmed_liters == 0 }
}

// `trimmed` is `usages` with `excess` liters taken off, as evenly as possible.
pub spec fn is_trimmed(usages: [Usage], trimmed: [Usage], excess: Int) -> Bool {
  trimmed.size == usages.size
    and trimmed.sum(usage => usage.trimmed_liters) == excess
    and (every at, usage in usages { is_cut_from(trimmed[at], usage) })
    and is_even(trimmed)
}

spec fn is_cut_from(cut: Usage, usage: Usage) -> Bool {
  cut.position == usage.position
    and cut.floor == usage.floor
    and cut.person_days == usage.person_days
    and cut.source == usage.source
    and cut.liters + cut.trimmed_liters == usage.liters
}

// Nobody lost more than a household that has liters left, but for one odd liter off a lighter user.
pub spec fn is_even(trimmed: [Usage]) -> Bool {
  every a in trimmed {
    every b in trimmed {
      a.liters == 0 or b.trimmed_liters <= a.trimmed_liters + if is_lighter(b, a) { 1 } else { 0 }
    }
  }
}

// Its meter counted less, or the same and it's listed first.
spec fn is_lighter(a: Usage, b: Usage) -> Bool {
  a_read = a.liters + a.trimmed_liters
  b_read = b.liters + b.trimmed_liters
  a_read < b_read or (a_read == b_read and a.position < b.position)
}

// When the household at `heavy` takes more, trimming leaves every lighter user's liters alone, and
// takes nobody else below what that household had. The excess is the same, so one user could only
// lose more if another lost less, and then one of the two trimmings wouldn't be even.
pub proof fn lighter_trims_stay(
  a: [Usage],
  b: [Usage],
  was: [Usage],
  now: [Usage],
  excess: Int,
  heavy: Int,
  extra: Int,
) {
  require is_untrimmed(a), is_untrimmed(b), metering.only_one_rose(a, b, heavy, extra), extra >= 0
  require is_trimmed(a, was, excess), is_trimmed(b, now, excess)
  claim metering.lighter_ones_stay(was, now, was[heavy].liters)
}
