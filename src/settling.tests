import ./building { Household }
import ./samples { nth_bill, read_at }
import ./tariff { Tariff, Tier }

fn settled_and_due(statement: Statement) -> List<(Int?, Int?)> {
  statement.shares.map(share => (share.settled, share.due))
}

test "a list's only bill is divided as it is alone, and settles nothing" {
  bill = nth_bill(0, 9000, [read_at("A", 0, 2000), read_at("B", 0)])
  alone = billing.divide(bill)
  shares = alone.shares.map(share => billing.Share { ..share, settled: 0, due: share.total })
  expect settle([bill]) == Statement { ..alone, unbilled_liters: 0, shares }
}

test "the neighbor gets back what it paid for an unread household's extra water, once" {
  // B is estimated at 1,500 liters and takes 5,500, so A first pays for half of a 4,000-liter leak.
  bills = [
    nth_bill(0, 7500, [read_at("A", 0, 2000), read_at("B", 0)]),
    nth_bill(1, 6500, [read_at("b", closing: 11_000), read_at("a", closing: 3000)]),
    nth_bill(2, 2000, [read_at("A", closing: 4000), read_at("B", closing: 12_000)]),
  ]

  expect settled_and_due(settle(bills[..1])) == [(0, 400), (0, 350)]
  expect settled_and_due(settle(bills[..2])) == [(200, 750), (-200, -100)]
  expect settle(bills[..2]).shares.map(share => share.usage.source) == [:spread, :meter]
  expect settled_and_due(settle(bills)) == [(0, 100), (0, 100)]
}

test "an empty list is refused, and so is the first bill that has a mistake" {
  expect settle([]) fails Refusal.no_bills

  bills = [0, 2, 4].map(at => nth_bill(at, 0, [read_at("A")]))
  expect settle(bills) fails Refusal.in_bill(1, :period_out_of_step)
}

// A bill whose water costs a coin a liter. B's meter counts nothing.
fn dear_bill(at: Int, liters: Int, a: Household) -> Building {
  tariff = Tariff { tiers: [Tier { above_liters: 0, price: 1000 }] }
  Building { ..nth_bill(at, liters, [a, read_at("B", 0, 0)]), tariff, standard_daily_liters: 0 }
}

test "a Due that's too large to count is refused, even in an earlier bill" {
  // The first bill's 4 liters turn out to be A's, so it also owes the half that B paid.
  most = Int.max_value()
  first = dear_bill(0, 4, read_at("A", 0))
  fits = dear_bill(1, most, read_at("A", closing: most))
  expect settled_and_due(settle([first, fits])) == [(2, most), (-2, 0)]

  tariff = Tariff { tiers: [Tier { above_liters: 0, price: 2000 }] }
  dearer = Building { ..first, tariff }
  expect settle([dearer, fits]) fails Refusal.in_bill(1, :sum_too_large)
  expect settle([dearer, fits, dear_bill(2, 0, read_at("A"))]) fails Refusal.in_bill(
    1,
    :sum_too_large,
  )
}

test "bills that only add up to more than can be counted are still settled" {
  most = Int.max_value()
  bills = [0, 1, 2].map(at => dear_bill(at, most, read_at("A", 0, most)))
  expect settled_and_due(settle(bills)) == [(0, most), (0, 0)]
}
