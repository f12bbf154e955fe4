// A slow, plain version of settling, written from the rules in README.md. It keeps nothing from
// bill to bill, and like the model that it builds on, it calls none of the library's functions.
import json
import random
import ./billing { Share, Statement }
import ./building { Building, History, Household, TolerancePercent }
import ./draws { expect_to_reach, metered_liters, run_of_bills, run_with_tolerances }
import ./ledger { Ledger }
import ./model { compared_name }
import ./settling { Refusal, settle }
import ./units { Liters }

fn position_in(bill: Building, name: Str) -> Int {
  bill.households.find_where(household => compared_name(household.name) == compared_name(name))
    else panic("it's in every bill")
}

fn entry(bill: Building, name: Str) -> Household { bill.households[position_in(bill, name)] }

// The latest reading in the bills before `at`.
fn last_known(bills: [Building], at: Int, name: Str) -> Int? {
  bills[..at].filter_map(bill => entry(bill, name).closing else entry(bill, name).opening).last()
}

fn opening(bills: [Building], at: Int, name: Str) -> Int? {
  if entry(bills[at], name).opening is some(entered) and last_known(bills, at, name) != entered {
    return entered
  }

  entry(try bills.get(at - 1), name).closing
}

// How far an opening that's entered after a missed reading is above the last known one.
fn rise_after_gap(bills: [Building], at: Int, name: Str) -> Int? {
  if entry(try bills.get(at - 1), name).closing is not none { return none }
  (try entry(bills[at], name).opening) - (try last_known(bills, at, name))
}

fn liters_read(bills: [Building], at: Int, name: Str) -> Int? {
  (try entry(bills[at], name).closing) - (try opening(bills, at, name))
}

fn person_days(bill: Building, name: Str) -> Int {
  model.person_days(entry(bill, name), bill.period)
}

fn history(bills: [Building], at: Int, name: Str) -> History? {
  if entry(bills[at], name).history is some(entered) { return entered }
  for earlier in reverse 0..at {
    present = person_days(bills[earlier], name)
    if present > 0 and liters_read(bills, earlier, name) is some(liters) {
      return History { liters, person_days: present }
    }
  }

  none
}

fn carried(bills: [Building]) -> List<Building> {
  List.filled_by(bills.size, at => Building {
    ..bills[at],
    households: bills[at].households.map(household => Household {
      ..household,
      opening: opening(bills, at, household.name).map(reading => Liters(reading)),
      history: history(bills, at, household.name),
    }),
  })
}

data Stretch { name: Text, first: Int, last: Int, liters: Int, position: Int }

fn stretches(bills: [Building]) -> List<Stretch> {
  var found = List<Stretch>()
  for last, bill in bills {
    for position, household in bill.households {
      closing = household.closing else continue
      for first in reverse 0..=last {
        start = opening(bills, first, household.name) else continue
        if first < last {
          found.push(Stretch {
            name: household.name,
            first,
            last,
            liters: closing - start,
            position,
          })
        }

        break
      }
    }
  }

  found.sorted_by(stretch => (stretch.last, stretch.liters, stretch.position))
}

fn room(bill: Building) -> Int { Int(max(bill.main_liters - model.all_metered(bill), 0)) }

fn tolerance_left(bill: Building) -> Int { Int(model.tolerance(bill) - model.excess(bill)) }

// Says whether the last bill has a mistake that `run_of_bills` can draw, if no earlier one has.
fn ends_in_mistake(bills: [Building]) -> Bool {
  last = bills.size - 1
  unspread = carried(bills)
  bills[last].households.any(household => (liters_read(bills, last, household.name) else 0) < 0)
    or bills[last].households.any(
      household => (rise_after_gap(bills, last, household.name) else 0) > 0
    )
    or model.is_too_far_over(unspread[last])
    or stretches(bills).any(stretch => {
      periods = unspread[stretch.first..stretch.last + 1]
      stretch.liters < 0 or stretch.liters > periods.sum(room) + periods.sum(tolerance_left)
    })
}

// Every bill as it's now divided, and the liters that the last one's stretches left unbilled.
fn divided(bills: [Building]) -> (List<Statement>, Int) {
  var spread = carried(bills), unbilled = 0
  for stretch in stretches(bills) {
    periods = copy spread[stretch.first..stretch.last + 1]
    var weights = periods.map(bill => person_days(bill, stretch.name))
    if weights.sum() == 0 {
      weights = periods.map(bill => Int(bill.period.first.through(bill.period.last).size))
    }

    var parts = List.filled_by(periods.size, at => {
      min(stretch.liters * weights[at] / weights.sum(), room(periods[at]))
    })

    for at, bill in periods {
      parts[at] = min(parts[at] + stretch.liters - parts.sum(), room(bill))
    }

    for at, bill in periods {
      parts[at] += min(stretch.liters - parts.sum(), tolerance_left(bill))
    }

    if stretch.last == bills.size - 1 { unbilled += stretch.liters - parts.sum() }
    for at, bill in periods {
      spread[stretch.first + at].households[position_in(bill, stretch.name)] = Household {
        ..entry(bill, stretch.name),
        opening: 0,
        closing: parts[at],
      }
    }
  }

  (spread.map(bill => model.statement_of(bill)), unbilled)
}

fn shares_of(name: Str, statements: [Statement]) -> List<Share> {
  statements.flat_map(statement => {
    statement.shares.filter(share => compared_name(share.name) == compared_name(name))
  })
}

fn total_of(name: Str, statements: [Statement]) -> Int {
  shares_of(name, statements).sum(share => share.total)
}

fn statement_of(bills: [Building]) -> Statement {
  last = bills.size - 1
  (before, _) = divided(bills[..last])
  (now, unbilled) = divided(bills)
  var statement = Statement { ..now[last], unbilled_liters: unbilled }
  for edit share in statement.shares {
    settled = total_of(share.name, now[..last]) - total_of(share.name, before)
    share.settled = settled
    share.due = share.total + settled
  }

  for stretch in stretches(bills) {
    if stretch.last == last { statement.shares[stretch.position].usage.source = :spread }
  }

  statement
}

// The rarer things that can come up in a list of bills.
table Case                  | needs_tolerance: Bool {
  lower_opening             | false
  equal_opening             | false
  higher_opening            | false
  refusal                   | false
  unbilled_liters           | false
  negative_due              | false
  cut_estimate              | false
  tie                       | false
  long_stretch              | false
  nobody_is_home            | false
  excess                    | true
  excess_of_spread_liters   | true
  stretch_over_its_room     | true
  stretch_through_an_excess | true
}

// Sends the bills one month at a time, and returns the cases that came up.
fn check_each_month(bills: [Building]) -> List<Case> {
  var sent = List<Statement>(), cases = List<Case>()
  for last in 0..bills.size {
    so_far = bills[..last + 1]
    for household in bills[last].households {
      rise = rise_after_gap(so_far, last, household.name) else continue
      cases.push([Case.lower_opening, :equal_opening, :higher_opening][rise.sign() + 1])
    }

    if ends_in_mistake(so_far) {
      expect settle(so_far) fails Refusal.in_bill(at, _) and at == last
      expect settle(bills) fails Refusal.in_bill(at, _) and at == last
      cases.push(:refusal)
      break
    }

    statement = settle(so_far)
    expect statement == statement_of(so_far)
    sent.push(statement)

    // Rules 1 and 10 of NOTES.md.
    expect statement.shares.sum(share => share.due else 0) == statement.bill
    (now, _) = divided(so_far)
    for share in statement.shares {
      expect shares_of(share.name, sent).sum(each => each.due else 0) == total_of(share.name, now)
    }

    ended = stretches(so_far).filter(stretch => stretch.last == last)
    if ended.is_empty() { expect statement.shares.all(share => share.settled == 0) }

    if statement.excess_liters is not none { cases.push(:excess) }
    if statement.unbilled_liters != 0 { cases.push(:unbilled_liters) }
    if statement.excess_liters is not none and room(carried(so_far)[last]) > 0 {
      cases.push(:excess_of_spread_liters)
    }

    if statement.shares.any(share => (share.due else 0) < 0) { cases.push(:negative_due) }
    if ended.size > 0 and statement.estimates_were_cut { cases.push(:cut_estimate) }
    if Set.of(ended.map(stretch => stretch.liters)).size < ended.size { cases.push(:tie) }
    for stretch in ended {
      periods = so_far[stretch.first..]
      if stretch.liters > carried(so_far)[stretch.first..].sum(room) {
        cases.push(:stretch_over_its_room)
      }

      if carried(so_far)[stretch.first..].any(bill => model.excess(bill) > 0) {
        cases.push(:stretch_through_an_excess)
      }

      if periods.size > 3 { cases.push(:long_stretch) }
      if periods.all(bill => person_days(bill, stretch.name) == 0) { cases.push(:nobody_is_home) }
    }
  }

  cases
}

test "each month's statement or refusal is the plain model's" (seed: u64) {
  _ = check_each_month(run_of_bills(seed))
}

test "with tolerances, each month's statement or refusal is the plain model's" (seed: u64) {
  _ = check_each_month(run_with_tolerances(seed))
}

test "1,000 fixed lists are settled as by the plain model, and reach each of the rarer cases" {
  wanted = Case.all.filter(case => not case.needs_tolerance)
  expect_to_reach(wanted, 1000, seed => check_each_month(run_of_bills(seed)))
}

test "1,000 fixed lists with tolerances are settled as by the plain model, and reach every case" {
  expect_to_reach(Case.all, 1000, seed => check_each_month(run_with_tolerances(seed)))
}

test "a list that needs no tolerance, and bills every liter, is settled the same with any" (
  seed: u64,
  percent: TolerancePercent,
) {
  bills = run_of_bills(seed)
  for count in 1..=bills.size {
    statement = settle(bills[..count]) catch _ { return }
    if statement.unbilled_liters != 0 { return }
    expect settle(bills[..count].map(bill => Building { ..bill, tolerance_percent: percent }))
      == statement
  }
}

// The statement, or the words of the refusal.
fn answer(bills: [Building]) -> Text {
  json.encode(settle(bills) catch refusal { return "{refusal}" })
}

test "repeating last known readings as openings is the same as leaving them out" (seed: u64) {
  bills = run_with_tolerances(seed)
  var retyped = copy bills, rng = random.new(seed)
  for at, edit bill in retyped {
    for edit household in bill.households {
      if household.opening is none and rng.below(2) == 0 {
        household.opening = last_known(bills, at, household.name).map(reading => Liters(reading))
      }
    }
  }

  for count in 1..=bills.size { expect answer(retyped[..count]) == answer(bills[..count]) }
}

test "a stretch's liters are billed, unless its periods have no room or tolerance left" (
  seed: u64,
) {
  bills = run_with_tolerances(seed)
  var ledger = Ledger.new()
  for last, bill in bills {
    if ends_in_mistake(bills[..last + 1]) { return }
    ledger = ledger.with_bill(bill)

    var unbilled = 0
    for stretch in stretches(bills[..last + 1]).filter(stretch => stretch.last == last) {
      periods = ledger.bills[stretch.first..]
      placed =
        periods.sum(period => metered_liters(entry(period, stretch.name)) else panic("it's spread"))
      expect placed <= stretch.liters
      expect periods.all(period => tolerance_left(period) >= 0)
      if placed < stretch.liters { expect periods.sum(room) + periods.sum(tolerance_left) == 0 }
      unbilled += stretch.liters - placed
    }

    expect ledger.unbilled_liters == unbilled
  }
}
