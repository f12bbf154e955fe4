// Spreads the liters that a meter counted over the periods of a stretch.

import ./building { PersonDays }
import ./units { Liters }

// One period of a stretch. `room` is the main meter's water that no other meter has taken, and
// `tolerance` is how much further the meters may still go over the main one.
pub data Span { person_days: PersonDays, days: Days, room: Liters, tolerance: Liters }

pub type Days = Int where it > 0

// Returns each period's liters, oldest first. What they leave of `liters` doesn't fit.
pub fn spread(liters: Liters, spans: [Span]) -> List<Liters> {
  claim never panics
  claim result.size == spans.size

  // No period goes beyond its tolerance, and no liter is left out while there's room or tolerance.
  claim every at, span in spans { result[at] <= span.room + span.tolerance }
  claim result.sum() == min(liters, spans.sum(span => span.room + span.tolerance))

  // Each period gets its own part, and more of its room only once the older ones have none left.
  claim every at, span in spans { result[at] >= min(part_of(liters, span, spans), span.room) }
  claim every at, span in spans {
    if min(result[at], span.room) > part_of(liters, span, spans) {
      every older in 0..at { result[older] >= spans[older].room }
    }
  }

  // A period's tolerance is only used once no period has room, and no older one has tolerance.
  claim every at, span in spans {
    if result[at] > span.room {
      (every other in 0..spans.size { result[other] >= spans[other].room })
        and every older in 0..at { result[older] == spans[older].room + spans[older].tolerance }
    }
  }

  within_room = top_up(own_parts(liters, spans), liters, spans.map(span => i128(span.room)))
  top_up(within_room, liters, spans.map(span => i128(span.room) + span.tolerance))
}

// Adds what `parts` leave of `liters` to them, oldest first, and takes none beyond its limit.
fn top_up(parts: [Liters], liters: Liters, limits: [i128]) -> List<Liters> {
  proved require limits.size == parts.size, parts.sum() <= liters
  proved require every at, part in parts { part <= limits[at] }
  claim never panics
  claim result.size == parts.size and result.sum() == min(liters, limits.sum())
  claim every at, part in parts { part <= result[at] <= limits[at] }
  claim every at, amount in result {
    if result.sum() < liters or any later in at + 1..parts.size { result[later] > parts[later] } {
      amount == limits[at]
    }
  }

  var placed = List<Liters>(), rest = liters - parts.sum()
  for at, part in parts {
    invariant placed.size == at and rest >= 0
    invariant placed.sum() + parts[at..].sum() + rest == liters
    invariant every done, amount in placed { parts[done] <= amount <= limits[done] }
    invariant every done, amount in placed {
      if rest > 0 or any later in done + 1..at { placed[later] > parts[later] } {
        amount == limits[done]
      }
    }

    extra = Int(min(rest, limits[at] - part))
    placed.push(part + extra)
    rest -= extra
  }

  placed
}

// By person-days, or by days if the stretch has none, and rounded down.
pub spec fn part_of(liters: Int, span: Span, spans: [Span]) -> Int {
  person_days = spans.sum(each => each.person_days)
  days = spans.sum(each => each.days)
  if person_days > 0 { return liters * span.person_days / person_days }
  if days > 0 { liters * span.days / days } else { 0 }
}

fn own_parts(liters: Liters, spans: [Span]) -> List<Liters> {
  claim never panics
  claim result.size == spans.size and result.sum() <= liters
  claim every at, span in spans { result[at] == min(part_of(liters, span, spans), span.room) }

  was_home = spans.any(span => span.person_days > 0)
  weights = spans.map(span => if was_home { i128(span.person_days) } else { i128(span.days) })
  whole = weights.sum()
  var parts = List<Liters>()
  for at, span in spans {
    invariant parts.sum() * whole <= liters * weights[..at].sum()

    parts.push(Liters(min(liters * weights[at] / whole, span.room)))
  }

  parts
}
