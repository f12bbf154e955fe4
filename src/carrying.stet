// Carries readings and histories from bill to bill, and finds the stretches that end.

import ./building { Building, History, Household, is_same_bill }
import ./names
import ./period { Period }
import ./units { Liters }

// A bill's place in the list, and a household's place in that bill.
pub data Place { bill: Size, position: Size }

// Two or more periods, oldest first, with a reading at each end and none between.
pub data Stretch { name: Text, liters: Liters, places: List<Place> }

// Why a household's reading can't follow its last known one.
pub type BadReading =
  | opening_too_high(household: Text, last_known: Liters)
  | ran_backward(household: Text)

// What the bills so far say of one household's meter.
type Meter {
  reading: Liters? = none,  // The latest one.
  since: List<Place> = [],  // The periods after that reading, whose estimates are still open.
  history: History? = none,
}

pub type Meters { by_key: Map<Text, Meter> }

pub fn Meters.new() -> Meters { Meters { by_key: Map() } }

// Fills in the openings and histories that the bill at `at` leaves out, and returns the stretches
// that end in it, in its order. No name may be listed twice.
pub fn Meters.carry(edit self, edit bill: Building, at: Size) -> List<Stretch> fails BadReading {
  claim is_same_bill(bill, old bill)

  var ended = List<Stretch>()
  for position, edit household in bill.households {
    edit meter = @by_key.get_or_insert(names.key(household.name), Meter {})
    place = Place { bill: at, position }
    if meter.carry(edit household, place, bill.period) is some(stretch) { ended.push(stretch) }
  }

  ended
}

// Takes the meter through one period, and returns the stretch that ends there, if one does.
fn Meter.carry(edit self, edit household: Household, place: Place, period: Period) -> Stretch? {
  spec open = old @since
  spec known = old @reading
  spec is_new_meter =
    (old household).opening is some(opening) and known is some(last) and opening < last

  // Unless the meter is new, estimates stay open until a closing settles them all, and none of the
  // meter's liters is billed as this period's own as well.
  claim if succeeds and open.size > 0 and known is some(last) and not is_new_meter {
    household.opening is none
      and if household.closing is some(closing) {
        result is some(stretch)
          and stretch.places == open + [place]
          and stretch.liters == closing - last
      } else {
        @since == open + [place] and @reading == known
      }
  }

  if @fresh_opening(household) is some(opening) { @start_afresh(opening) }

  // After a missed reading, nobody knows what the meter showed when this period began.
  household.opening = if @since.is_empty() { @reading } else { none }
  @since.push(place)

  ended = if household.closing is some(closing) { @close(closing, household.name) } else { none }
  @carry_history(edit household, period)
  ended
}

// Returns the opening that was entered, unless it's to be treated as left out.
fn Meter.fresh_opening(self, household: Household) -> Liters? {
  if not @since.is_empty() and @reading is some(last) and household.opening is some(entered) {
    // After a missed reading, only a lower opening shows that the meter is new. A higher one could
    // as well be a late reading or a guess, and starting from it would lose the settlement.
    if entered > last { fail BadReading.opening_too_high(household.name, last) }
    if entered == last { return none }
  }

  household.opening
}

// Drops any open estimates, which are then never settled.
fn Meter.start_afresh(edit self, opening: Liters) {
  @reading = opening
  @since.clear()
}

// Ends the periods since the last known reading. They're a stretch if there are two or more, and
// with no known reading they settle nothing.
fn Meter.close(edit self, closing: Liters, name: Str) -> Stretch? {
  places = replace(edit @since, [])
  known = replace(edit @reading, closing)
  if known is some(last) {
    if closing < last { fail BadReading.ran_backward(name) }
    if places.size > 1 { return Stretch { name, liters: closing - last, places } }
  }

  none
}

// Fills in a history that's left out. A period with both readings, once they're carried, and with
// somebody at home is the history for later bills.
fn Meter.carry_history(edit self, edit household: Household, period: Period) {
  if household.history is none { household.history = @history }
  if household.opening is some(opening) and household.closing is some(closing) {
    person_days = household.person_days(period)
    if person_days > 0 {
      @history = History { liters: closing - opening, person_days }
    }
  }
}
