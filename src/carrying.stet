// Carries readings and histories from bill to bill, and finds the stretches that end.

import ./building { Building, History, Household, is_same_bill }
import ./ledger { Mistake }
import ./names
import ./period { Period }
import ./units { Liters }

// A bill's place in the list, and a household's place in that bill.
pub data Place { bill: Size, position: Size }

// Two or more periods, oldest first, with a reading at each end and none between.
pub data Stretch { name: Text, liters: Liters, places: List<Place> }

// What the bills so far say of one household's meter.
type Meter {
  reading: Liters? = none,  // The latest one.
  since: List<Place> = [],  // The periods after that reading.
  history: History? = none,
}

pub type Meters { by_key: Map<Text, Meter> }

pub fn Meters.new() -> Meters { Meters { by_key: Map() } }

// Fills in the openings and histories that the bill at `at` leaves out, and returns the stretches
// that end in it, in its order. No name may be listed twice.
pub fn Meters.carry(edit self, edit bill: Building, at: Size) -> List<Stretch> fails Mistake {
  claim is_same_bill(bill, old bill)

  var ended = List<Stretch>()
  for position, edit household in bill.households {
    edit meter = @by_key.get_or_insert(names.key(household.name), Meter {})
    place = Place { bill: at, position }
    if meter.carry(edit household, place, bill.period) is some(stretch) { ended.push(stretch) }
  }

  ended
}

fn Meter.carry(edit self, edit household: Household, place: Place, period: Period) -> Stretch? {
  spec open = old @since
  spec known = old @reading
  spec is_new_meter =
    (old household).opening is some(opening) and known is some(last) and opening < last

  // Unless the meter is new, estimates stay open until a closing settles them all, and none of the
  // meter's liters is billed as this period's own as well.
  claim if succeeds and open.size > 0 and known is some(last) and not is_new_meter {
    household.opening is none
      and if household.closing is some(closing) {
        result is some(stretch)
          and stretch.places == open + [place]
          and stretch.liters == closing - last
      } else {
        @since == open + [place] and @reading == known
      }
  }

  // After a missed reading, only a lower opening shows that the meter is new. A higher one could as
  // well be a late reading or a guess, and starting from it would lose the settlement.
  if not @since.is_empty() and @reading is some(last) and household.opening is some(entered) {
    if entered > last { fail Mistake.opening_too_high(household.name, last) }
    if entered == last { household.opening = none }
  }

  if household.opening is some(entered) { _ = @start_from(entered) }
  if @since.is_empty() { household.opening = @reading }
  if household.history is none { household.history = @history }
  @since.push(place)

  closing = try household.closing
  known_opening = @reading
  places = @start_from(closing)
  opening = try known_opening
  liters =
    Liters.of(closing - opening) else fail Mistake.in_building(:meter_ran_backward(household.name))
  if places.size > 1 { return Stretch { name: household.name, liters, places } }

  person_days = household.person_days(period)
  if person_days > 0 { @history = History { liters, person_days } }
  none
}

// Returns the periods since the reading before this one.
fn Meter.start_from(edit self, reading: Liters) -> List<Place> {
  @reading = reading
  replace(edit @since, [])
}
