// Reads the numbers back from what's printed, since the proofs stop at the Statement.
import ./draws { sound_building }
import ./samples { metered, nth_bill, read_at, tower }
import ./settling

// The last `count` words of a line, as coins. Each has to have `places` digits after its
// point.
fn numbers_in(line: Str, count: Int, places: Int) -> List<Int> {
  line.words().list().last_items(count).map(word => {
    (_, fraction) = word.cut('.')
    expect (fraction else "").size == places
    word.replace(",", "").replace(".", "").to_int() else panic("{word} isn't a number")
  })
}

fn items_and_total(share: Share) -> List<Int> {
  items = share.charges
  [items.consumption, items.common, items.leak, items.standing, items.pumping, share.total]
}

type FewPlaces = Int where 0 <= it <= 4

test "the table has each share's own numbers, and its last row adds them up" (
  seed: u64,
  places: FewPlaces,
) {
  statement = billing.divide(sound_building(seed))
  shares = statement.shares
  lines = overview(statement, places).lines()
  for at, share in shares {
    line = lines[at + 1]
    expect line.starts_with("{share.name}  ")
    expect line.contains("estimate") == (share.usage.source != :meter)
    expect line.words().list().last_items(7)[0] == share.usage.liters.with_commas()
    expect numbers_in(line, 6, places) == items_and_total(share)
  }

  expect numbers_in(lines[shares.size + 1], 6, places)
    == List.filled_by(6, column => shares.sum(share => items_and_total(share)[column]))
  expect lines.has("The estimates were cut to fit the main meter.") == statement.estimates_were_cut
}

test "a slip has the share's own numbers, and nothing of the neighbors'" (
  seed: u64,
  places: FewPlaces,
) {
  statement = billing.divide(sound_building(seed))
  for share in statement.shares {
    expect statement.share_of(share.name.upper_ascii()) == share
    text = slip(statement, share, places)
    expect text.lines()[3..9].flat_map(line => numbers_in(line, 1, places))
      == items_and_total(share)
    expect text == slip(Statement { ..statement, shares: [share] }, share, places)
  }
}

fn statement_for(name: Str) -> Statement { billing.divide(tower(9, [metered(name, 9)])) }

test "a direction mark, as in a Hebrew or Arabic name, doesn't spoil the name on a slip" {
  mark = each("\u{200e}", "\u{200f}", "\u{61c}")
  statement = statement_for("דירה {mark}12")
  expect overview(statement, 2).lines()[1].starts_with("דירה 12  ")
  expect slip(statement, statement.shares[0], 2).lines()[0] == "דירה 12, floor 1, 30 person-days"
}

test "a name can't add a line to the table or a slip, or send the terminal an escape" {
  control = each("\n", "\u{1b}", "\u{202e}")
  statement = statement_for("1{control}A")
  expect overview(statement, 2).lines()[1].starts_with("1\u{fffd}A  ")
  expect slip(statement, statement.shares[0], 2).lines()[0] == "1\u{fffd}A, floor 1, 30 person-days"
}

test "a settled statement's table and slip end with what's settled, due and unbilled" {
  // The two meters count 1,501 liters, and the main one only 1,500.
  statement = settling.settle([
    nth_bill(0, 1000, [read_at("A", 0), read_at("B", 0)]),
    nth_bill(1, 500, [read_at("A", closing: 200), read_at("B", closing: 1301)]),
  ])

  table_text = """
    Household  Reading         Liters  Water  Common  Leaks  Standing  Pumping  Total  Settled    Due
    A          meter (spread)     100   0.10    0.00   0.00      0.00     0.00   0.10    -0.40  -0.30
    B          meter (spread)     400   0.40    0.00   0.00      0.00     0.00   0.40     0.40   0.80
    All                           500   0.50    0.00   0.00      0.00     0.00   0.50     0.00   0.50

    Common use was 0 liters, and leaks took 0 liters.
    Settling left 1 liter unbilled.
    """

  slip_text = """
    A, floor 1, 10 person-days
    Used 100 liters, by meter (spread)

    Water      10
    Common      0
    Leaks       0
    Standing    0
    Pumping     0
    Total      10
    Settled   -40
    Due       -30

    The building's bill was 50.
    Common use was 0 liters, and leaks took 0 liters.
    Settling left 1 liter unbilled.
    """

  expect overview(statement, 2) == "{table_text}\n"
  expect slip(statement, statement.shares[0], 0) == "{slip_text}\n"
}

test "a Settled column adds up to zero even if its first rows add up to more than an Int" {
  most = Int.max_value()
  var statement = statement_for("A")
  share = statement.shares[0]
  statement.shares =
    [most, most, -most, -most].map(coins => Share { ..share, settled: coins, due: coins })
  lines = overview(statement, 2).lines()
  expect lines[3].ends_with("  -92,233,720,368,547,758.07")
  expect numbers_in(lines[5], 2, 2) == [0, 0]
}
