// Writes a Statement for people to read.

pub module

import decimal { Places }
import unicode
import ./billing { Charges, Share, Statement }
import ./metering { Source }

table Item    | heading: Str {
  consumption | "Water"
  common      | "Common"
  leak        | "Leaks"
  standing    | "Standing"
  pumping     | "Pumping"
}

fn amount(charges: Charges, item: Item) -> Int {
  match item {
    :consumption => charges.consumption
    :common => charges.common
    :leak => charges.leak
    :standing => charges.standing
    :pumping => charges.pumping
  }
}

table describe(source: Source) -> Str {
  :meter    => "meter"
  :history  => "estimate (history)"
  :standard => "estimate (standard)"
  :spread   => "meter (spread)"
}

// A row for each household, and one for the totals. Money has `places` digits after the point.
pub fn overview(statement: Statement, places: Places) -> Text {
  shares = statement.shares
  var rows = List<List<Text>>()
  rows.push(row("Household", "Reading", "Liters", Item.all.map(item => "{item.heading}"), "Total"))
  for share in shares {
    rows.push(
      row(
        share.name,
        describe(share.usage.source),
        share.usage.liters.with_commas(),
        Item.all.map(item => money(amount(share.charges, item), places)),
        money(share.total, places),
      )
    )
  }

  rows.push(
    row(
      "All",
      "",
      shares.sum(share => share.usage.liters).with_commas(),
      Item.all.map(item => money(shares.sum(share => amount(share.charges, item)), places)),
      money(statement.bill, places),
    )
  )

  add_column(edit rows, "Settled", shares.filter_map(share => share.settled), places)
  add_column(edit rows, "Due", shares.filter_map(share => share.due), places)

  alignments = List.filled_by(rows[0].size, at => if at < 2 { unicode.Align.left } else { :right })
  "{unicode.format_table(rows, alignments)}\n{remarks(statement)}"
}

// One household's items, with nothing of its neighbors' readings.
pub fn slip(statement: Statement, share: Share, places: Places) -> Text {
  var rows = List<List<Text>>()
  for item in Item.all {
    rows.push([item.heading, money(amount(share.charges, item), places)])
  }

  rows.push(["Total", money(share.total, places)])
  if share.settled is some(coins) { rows.push(["Settled", money(coins, places)]) }
  if share.due is some(coins) { rows.push(["Due", money(coins, places)]) }

  usage = share.usage
  person_days = usage.person_days.with_noun("person-day", "person-days")

  // As a table's cell, the name is made safe to print in the same way as in the overview.
  var text = unicode.format_table([["{share.name}, floor {usage.floor}, {person_days}"]], [])
  text += "Used {volume(usage.liters)}, by {describe(usage.source)}\n\n"
  text += unicode.format_table(rows, [:left, :right])
  text += "\nThe building's bill was {money(statement.bill, places)}.\n"
  text + remarks(statement)
}

fn row(name: Str, reading: Str, liters: Str, items: [Text], total: Str) -> List<Text> {
  var cells: List<Text> = [name, reading, liters]
  cells.extend(items)
  cells.push(total)
  cells
}

// Adds a heading, each household's amount and their sum, unless no household has one.
fn add_column(edit rows: List<List<Text>>, heading: Str, amounts: [Int], places: Places) {
  require amounts.is_empty() or amounts.size == rows.size - 2

  if amounts.is_empty() { return }
  rows[0].push(heading)
  for at, coins in amounts { rows[at + 1].push(money(coins, places)) }
  rows[amounts.size + 1].push(money(amounts.sum(coins => i128(coins)), places))
}

fn remarks(statement: Statement) -> Text {
  var text = "Common use was {volume(statement.common_liters)}, "
  text += "and leaks took {volume(statement.leaked_liters)}.\n"
  if statement.estimates_were_cut { text += "The estimates were cut to fit the main meter.\n" }
  if statement.excess_liters is some(liters) {
    text += "The meters were {volume(liters)} over the main one, and were trimmed to fit.\n"
  }

  if statement.unbilled_liters is some(liters) and liters > 0 {
    text += "Settling left {volume(liters)} unbilled.\n"
  }

  text
}

fn volume(liters: Int) -> Text { liters.with_noun("liter", "liters") }

fn money(coins: i128, places: Places) -> Text { decimal.text(coins, places).with_commas() }
