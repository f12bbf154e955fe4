// Spreads the liters that a meter counted over the periods of a stretch.

import ./building { PersonDays }
import ./units { Liters }

// One period of a stretch. `room` is the main meter's water that no other meter has taken.
pub data Span { person_days: PersonDays, days: Days, room: Liters }

pub type Days = Int where it > 0

// Returns each period's liters, oldest first. What they leave of `liters` doesn't fit.
pub fn spread(liters: Liters, spans: [Span]) -> List<Liters> {
  claim never panics
  claim result.size == spans.size

  // No period gets water that its main meter didn't count, and none is left out while there's room.
  claim every at, span in spans { result[at] <= span.room }
  claim result.sum() == min(liters, spans.sum(span => span.room))

  // Each period gets its own part, and more only once the older ones are full.
  claim every at, span in spans { result[at] >= min(part_of(liters, span, spans), span.room) }
  claim every at, span in spans {
    if result[at] > part_of(liters, span, spans) {
      every older in 0..at { result[older] == spans[older].room }
    }
  }

  parts = own_parts(liters, spans)
  var placed = List<Liters>(), rest = liters - parts.sum()
  for at, span in spans {
    invariant placed.size == at and rest >= 0
    invariant placed.sum() + parts[at..].sum() + rest == liters
    invariant every done, amount in placed { parts[done] <= amount <= spans[done].room }
    invariant every done, amount in placed {
      if rest > 0 or any later in done + 1..at { placed[later] > parts[later] } {
        amount == spans[done].room
      }
    }

    extra = min(rest, span.room - parts[at])
    placed.push(parts[at] + extra)
    rest -= extra
  }

  placed
}

// By person-days, or by days if the stretch has none, and rounded down.
pub spec fn part_of(liters: Int, span: Span, spans: [Span]) -> Int {
  person_days = spans.sum(each => each.person_days)
  days = spans.sum(each => each.days)
  if person_days > 0 { return liters * span.person_days / person_days }
  if days > 0 { liters * span.days / days } else { 0 }
}

fn own_parts(liters: Liters, spans: [Span]) -> List<Liters> {
  claim never panics
  claim result.size == spans.size and result.sum() <= liters
  claim every at, span in spans { result[at] == min(part_of(liters, span, spans), span.room) }

  was_home = spans.any(span => span.person_days > 0)
  weights = spans.map(span => if was_home { i128(span.person_days) } else { i128(span.days) })
  whole = weights.sum()
  var parts = List<Liters>()
  for at, span in spans {
    invariant parts.sum() * whole <= liters * weights[..at].sum()

    parts.push(Liters(min(liters * weights[at] / whole, span.room)))
  }

  parts
}
