// One building's bills so far, as they now stand.

pub module

import ./billing
import ./building { Building, Refusal, is_same_bill, lists_all_of }
import ./carrying { BadReading, Meters, Stretch }
import ./margin { Margin }
import ./names
import ./spreading { Span }
import ./units { Liters }

pub type Ledger {
  // Oldest first, with readings carried. Spread liters stand as a meter that was read from 0.
  pub readonly bills: List<Building> = [],

  // The households whose stretches ended in the last bill, and the liters that didn't fit.
  pub readonly spread_positions: List<Size> = [],
  pub readonly unbilled_liters: Liters = 0,

  margins: List<Margins> = [],  // One for each bill.
  meters: Meters = Meters.new(),
}
  // Nobody who was billed is missing from the last bill.
  claim every bill in @bills { lists_all_of(@bills[@bills.size - 1], bill) }

// Whether a stretch is refused goes by `unspread`, and where its liters go by `now`.
data Margins { unspread: Margin, now: Margin }

// Why a bill can't follow the earlier ones.
pub type Mistake =
  | in_building(Refusal)
  | period_out_of_step
  | household_added(name: Text)
  | household_missing(name: Text)
  | opening_too_high(household: Text, last_known: Liters)
  | stretch_exceeds_room(household: Text, liters: Liters, room: Liters)
  | sum_too_large

pub Mistake is Shown {
  fn text(self) -> Text {
    match self {
      :in_building(refusal) => refusal.text()
      :period_out_of_step => "its period doesn't start the day after the previous one ends"
      :household_added(name) => "{name} isn't in the previous bill"
      :household_missing(name) => "{name} is in the previous bill, but not in this one"
      :opening_too_high(name, last_known) =>
        "{name} has no closing in the previous bill, and its opening is above its last known "
          + "reading of {last_known}, so leave the opening out, and the estimates will get settled"
      :stretch_exceeds_room(name, liters, room) =>
        "{name}'s meter counted {liters} liters since it was last read, "
          + "but those periods have room for only {room}"
      :sum_too_large => "a sum is too large to count"
    }
  }
}

pub fn Ledger.new() -> Ledger { Ledger {} }

// Adds the next bill, and spreads the stretches that end in it.
pub fn Ledger.with_bill(take self, entered: Building) -> Ledger fails Mistake {
  claim if succeeds { result.bills.size == (old @bills).size + 1 }
  claim if succeeds { is_same_bill(result.bills[(old @bills).size], entered) }
  claim if succeeds {
    every at, bill in old @bills { is_same_bill(result.bills[at], bill) }
  }

  claim if succeeds and result.spread_positions.is_empty() {
    result.bills[..(old @bills).size] == old @bills and result.unbilled_liters == 0
  }

  if entered.repeated_name() is some(name) { fail Mistake.in_building(:repeated_name(name)) }
  if @bills.last() is some(previous) { check_follows(entered, previous) }

  at = @bills.size
  var bill = copy entered
  ended = @meters.carry(edit bill, at) catch reading { fail mistake_of(reading) }
  unspread = Margin(bill) catch refusal { fail Mistake.in_building(refusal) }
  @bills.push(bill)
  @margins.push(Margins { unspread, now: unspread })

  // The sort is stable, so stretches with the same liters stay in the bill's order.
  var unbilled: i128 = 0
  for stretch in ended.sorted_by(stretch => stretch.liters) {
    unbilled += spread(stretch, edit @bills, edit @margins)
  }

  // This comes after the spreading, since an estimate that it replaces can't be a mistake.
  _ = billing.divide(@bills[at]) catch refusal { fail Mistake.in_building(refusal) }

  @spread_positions = ended.map(stretch => stretch.places[stretch.places.size - 1].position)
  @unbilled_liters = Liters.of(unbilled) else fail Mistake.sum_too_large
  self
}

fn mistake_of(reading: BadReading) -> Mistake {
  match reading {
    :opening_too_high(name, last_known) => :opening_too_high(name, last_known)
    :ran_backward(name) => :in_building(:meter_ran_backward(name))
  }
}

fn check_follows(bill: Building, previous: Building) {
  claim succeeds
    == (bill.period.first.day_number() == previous.period.last.day_number() + 1
      and lists_all_of(bill, previous)
      and lists_all_of(previous, bill))

  if bill.period.first.day_number() != previous.period.last.day_number() + 1 {
    fail Mistake.period_out_of_step
  }

  if name_only_in(bill, previous) is some(name) { fail Mistake.household_added(name) }
  if name_only_in(previous, bill) is some(name) { fail Mistake.household_missing(name) }
}

// Returns the name of a household that `bill` lists and `other` doesn't.
fn name_only_in(bill: Building, other: Building) -> Text? {
  claim (result is none) == lists_all_of(other, bill)

  keys = Set.of(other.households.map(household => names.key(household.name)))
  bill.households.first_where(household => not keys.has(names.key(household.name)))?.name
}

// Puts the meter's liters in place of the stretch's estimates, and returns those that don't fit.
fn spread(stretch: Stretch, edit bills: List<Building>, edit margins: List<Margins>) -> Liters {
  claim bills.size == (old bills).size
  claim every at, bill in old bills { is_same_bill(bills[at], bill) }

  room = stretch.places.sum(place => i128(margins[place.bill].unspread.room))
  tolerance = stretch.places.sum(place => i128(margins[place.bill].unspread.tolerance_left))
  if stretch.liters > room + tolerance {
    fail Mistake.stretch_exceeds_room(stretch.name, stretch.liters, Liters(room))
  }

  spans = stretch.places.map(place => {
    period = bills[place.bill].period
    Span {
      person_days: bills[place.bill].households[place.position].person_days(period),
      days: period.occupied_days([]),
      room: margins[place.bill].now.room,
      tolerance: margins[place.bill].now.tolerance_left,
    }
  })

  parts = spreading.spread(stretch.liters, spans)
  for at, place in stretch.places {
    margins[place.bill].now.add_liters(parts[at])
    edit household = bills[place.bill].households[place.position]
    household.opening = 0
    household.closing = parts[at]
  }

  stretch.liters - parts.sum()
}
