# One Meter, Many Apartments

This program divides an apartment tower's water bill among its households. The tower gets one bill, whose price per liter rises in tiers as more water is used, so everybody wants the cheap liters. The program shares them out in layers, which is called serial cost sharing. The lightest user's volume is a layer that every household reached, so they all share its cost. The next layer is shared by those who used more, and so on up. Modest households thus don't pay for the expensive tiers that their neighbors reached.

It also estimates the meters that weren't read, and gives each household its part of common use, leaks, the standing charge and the pumps. It's a Stet library, with a small command that drives it.

## Bill a month
Keep the building's bills in one JSON file, as a list. Water is in liters, money is in the smallest coin, such as cents, and a tier's price is for 1,000 liters. [examples/one_month.json](examples/one_month.json) has a first bill, for June. Nobody could read 3A's meter at the end of the month, so it has no `closing`.

```json
[
  {
    "period": {"first": "2026-06-01", "last": "2026-06-30"},
    "tariff": {
      "standing_charge": 900,
      "tiers": [
        {"above_liters": 0, "price": 120},
        {"above_liters": 10000, "price": 240},
        {"above_liters": 20000, "price": 600}
      ]
    },
    "main_liters": 23000,
    "common": {"metered": 2000},
    "households": [
      {"name": "1A", "floor": 1, "residents": 1, "opening": 1000, "closing": 3000},
      {"name": "2A", "floor": 2, "residents": 1, "opening": 1000, "closing": 5000},
      {"name": "3A", "floor": 3, "residents": 2, "opening": 1000}
    ]
  }
]
```

Run `stet build` in this folder to make the command, and then give it the file:

    $ tmp/main examples/one_month.json --settle
    Household  Reading              Liters  Water  Common  Leaks  Standing  Pumping  Total  Settled    Due
    1A         meter                 2,000   2.40    0.60   4.00      3.00     0.00  10.00     0.00  10.00
    2A         meter                 4,000   6.00    0.60   5.20      3.00     0.00  14.80     0.00  14.80
    3A         estimate (standard)   9,000  18.00    1.20  16.00      3.00     0.00  38.20     0.00  38.20
    All                             15,000  26.40    2.40  25.20      9.00     0.00  63.00     0.00  63.00

    Common use was 2,000 liters, and leaks took 6,000 liters.

Each household pays its Due. 3A was estimated at 9,000 liters. The main meter counted 6,000 more than anything explains, so for now those count as a leak, which everybody pays for.

## Bill the next month
Add July's bill to the end of the list, after a comma, and leave June's as it was. July needs no openings, since the program carries each meter's last reading forward.

```json
{
  "period": {"first": "2026-07-01", "last": "2026-07-31"},
  "tariff": {
    "standing_charge": 900,
    "tiers": [
      {"above_liters": 0, "price": 120},
      {"above_liters": 10000, "price": 240},
      {"above_liters": 20000, "price": 600}
    ]
  },
  "main_liters": 23500,
  "common": {"metered": 2000},
  "households": [
    {"name": "1A", "floor": 1, "residents": 1, "closing": 5000},
    {"name": "2A", "floor": 2, "residents": 1, "closing": 9000},
    {"name": "3A", "floor": 3, "residents": 2, "closing": 31500}
  ]
}
```

That gives you [examples/two_months.json](examples/two_months.json). The command always prints the last bill in the list:

    $ tmp/main examples/two_months.json --settle
    Household  Reading         Liters  Water  Common  Leaks  Standing  Pumping  Total  Settled    Due
    1A         meter            2,000   2.40    0.60   0.00      3.00     0.00   6.00    -4.00   2.00
    2A         meter            4,000   6.00    0.60   0.00      3.00     0.00   9.60    -5.20   4.40
    3A         meter (spread)  15,500  46.20    1.20   0.00      3.00     0.00  50.40     9.20  59.60
    All                        21,500  54.60    2.40   0.00      9.00     0.00  66.00     0.00  66.00

    Common use was 2,000 liters, and leaks took 0 liters.

3A's reading shows that June's 6,000 liters were its own. So its water is spread over both months, June is divided again, and the Settled column gives the neighbors back what they paid for the leak.

Add `--for` to print one resident's slip, which has none of the neighbors' readings:

    $ tmp/main examples/two_months.json --settle --for 1A
    1A, floor 1, 31 person-days
    Used 2,000 liters, by meter

    Water      2.40
    Common     0.60
    Leaks      0.00
    Standing   3.00
    Pumping    0.00
    Total      6.00
    Settled   -4.00
    Due        2.00

    The building's bill was 66.00.
    Common use was 2,000 liters, and leaks took 0 liters.

Go on in the same way each month. Print each bill before you add the next, keep the old ones in the list, and leave out any reading that wasn't taken. [Limits](#limits) says what goes wrong otherwise.

## What's proved and what's only tested
Stet's compiler proves these things of the library, for every bill that it divides:
- The shares add up to the building's bill, to the coin.
- Of two households on the same floor with the same person-days (residents times days at home), the one that used less doesn't have a higher Total.
- When a heavier user takes more through a meter that was read, those who were billed for fewer liters keep the same Water and Leaks. When an unread household takes more, everybody's Water stays the same, as long as no estimate was cut and no meter was trimmed to fit the main one.
- Nobody pays for a tier that only heavier neighbors took the building into, or for a pump that doesn't serve their floor.
- The Dues add up to the bill too, and a household's Dues so far add up to its shares of all the bills as they're now divided, unless an earlier bill was edited.

The first four go by the liters on one bill, whether they were read, estimated or spread. They aren't proved of Settled or Due, and over several months with missed readings, using less can cost more.

These things are only tested:
- Each household's Water and Leaks are within rounding of its exact share.
- The right readings are carried from bill to bill, and spread over the right months.
- The command reads its input and prints its answer correctly.

The rest of this page has the finer points, and ends with [all that's proved](#the-proofs-in-full) and [all that's only tested](#the-tests-in-full).

## The command
Without `--settle`, the input is one bill and not a list. That bill stands alone, so nothing is carried or settled:

    $ tmp/main examples/tower.json
    Household  Reading              Liters   Water  Common  Leaks  Standing  Pumping   Total
    1A         meter                 3,200    3.84    0.46   0.62      4.16     0.00    9.08
    1B         meter                14,500   26.84    1.85   1.59      4.17     0.00   34.45
    2A         estimate (history)    7,800   10.39    0.92   1.59      4.17     2.12   19.19
    2B         meter                 3,900    4.68    0.46   0.62      4.16     1.06   10.98
    3A         estimate (standard)  13,500   24.39    1.39   1.59      4.17     5.40   36.94
    3B         meter                41,000  160.80    0.92  12.90      4.17    16.42  195.21
    All                             83,900  230.94    6.00  18.91     25.00    25.00  305.85

    Common use was 5,000 liters, and leaks took 3,100 liters.

`--json` prints JSON, and `--places 0` suits a currency with no cents. A file of `-` is standard input. The command exits with 1 for a mistake in the input or an unknown household. It exits with 2 for a wrong option, a repeated `--for` or `--places`, or an unreadable file, and with 3 if output was lost.

## The input
A bill has these fields, and [examples/tower.json](examples/tower.json) shows most of them.

| Field | Meaning |
|-|-|
| `period` | It has the `first` and `last` days of the bill, which are both included. |
| `tariff` | It has `tiers`, and may have a `standing_charge`. Each tier has the `above_liters` where it starts, and a `price` in coins per 1,000 liters, to four places. |
| `main_liters` | This is what the utility's meter counted. |
| `tolerance_percent` | This is how far the building's own meters may be over the main one, as a percent of `main_liters`. It's a whole number from 0 to 10, and 0 if left out. See [Meters that don't quite agree](#meters-that-dont-quite-agree). |
| `common` | Common use is `{"metered": 5000}`, or `{"estimated": 5000}` if it has no meter. It may be left out. |
| `households` | Each has a `name`, a `floor` and `residents`. It may have its meter's `opening` and `closing` readings, `vacant` periods, and a `history` of `liters` over some earlier `person_days`. |
| `pumps` | Each has a `lowest_floor`, a `highest_floor` and a `cost` for the period. They may be left out. |
| `standard_daily_liters` | This is a person's daily use, for estimates with no history. It's 150 if left out. |

Names are compared in one way, in the list, in `--for`, from bill to bill and in the library. Invisible characters, which are Unicode's default ignorable code points, are left out wherever they stand. In what remains, spaces at either end are ignored, and any run of whitespace counts as one ordinary space. Case, and how an accent was typed, are ignored too. A name is blank if it has nothing left. JSON gives each name just as it was entered.

A bill is refused if it has any of these mistakes:
- A field is unknown or breaks its own rules, as a falling price or a negative amount does.
- A name is blank, or is listed twice.
- A pump serves nobody.
- A meter ran backward.
- The building's own meters are further over the main one than [can be trimmed](#meters-that-dont-quite-agree).
- The bill or an estimate is beyond 2^63 - 1.

## How a bill is divided
A household that lacks either reading is estimated from its person-days, which are its residents times the days that it wasn't vacant. The rate is from its own history, or else the standard. A bill's room is the main meter's liters, less the meters that were read, common use's included. Estimates that don't fit in the room are cut, and what they leave of it is a leak.

| Item | Is divided |
|-|-|
| Water (the consumption charge) | by layers, which start directly above common use, as if there were no leak |
| Common use | by person-days |
| Leaks, which is all that the leak added to the bill | in two parts, shown as one amount: an equal share of the leaked liters, priced directly above common use, and how much more the household's own layers cost above the leak than without it |
| The standing charge | equally |
| Each pump | by liters, among the households on the floors that it serves |

[NOTES.md](NOTES.md) has the finer rules.

## Meters that don't quite agree
The excess is what the building's own meters, common use's included, come to beyond the main one. The tolerance is `tolerance_percent` of the main meter's liters, rounded down. An excess up to the tolerance is accepted, whoever was read, unless metered common use is over the main meter by itself. Any other excess is refused.

Every estimate is cut to nothing, common use's included. Nobody knows whose meter is off, so the excess comes off the households' liters as evenly as possible, with nobody going below zero. Odd liters come off the lightest users first, and in a tie off the one listed first. The bill is then divided as usual, with no leak. Metered common use stays as read.

Say that the main meter has 20,000 liters, common use 2,000, and three households 2,100, 4,100 and 12,100. With a `tolerance_percent` of 2, Liters shows 2,000, 4,000 and 12,000, each still by "meter", and the table and slips end with:

    The meters were 300 liters over the main one, and were trimmed to fit.

In JSON, the statement has `excess_liters`, but only if there's an excess.

## Settling estimates
With `--settle`, the input is a JSON list of one building's bills, oldest first. The command prints the last, and assumes that each earlier one was sent as `--settle` printed it then. A list without `--settle`, or one bill with it, is refused with a message that says to add it or leave it out.

**Carrying.** Households are matched by name, in any order. An opening that's left out is the previous bill's closing, if there is one. An unread household with no `history` is estimated from its latest earlier period that had some person-days and both readings, carried or entered. Openings and histories come from the readings as they were before any trimming.

**An opening that's entered** starts afresh, unless the household has no closing in the previous bill, and has an earlier reading. It's then compared with that last known reading:
- If it's equal, it's treated as left out.
- If it's higher, it's refused. Leave it out, so that the estimates get settled.
- If it's lower, it's a new meter, and the open estimates before it are never settled.

**Spreading.** A stretch is two or more periods from a known opening to the next closing, with no reading between. Once that closing arrives, the meter's liters replace the stretch's estimates:
1. Each period gets its part by the household's person-days (by days, if the stretch has none), rounded down, but no more than its room. Liters that were already spread there take room too. A bill that has an excess has no room, and that much less tolerance left.
2. The rest goes to the stretch's periods, oldest first, as far as they have room.
3. What doesn't fit in their room goes to them, oldest first, as far as each has tolerance left.
4. What still doesn't fit is unbilled. The table and slips of the bill that ends the stretch say how much.

Stretches are spread in the order that they end. Those that end together go fewest liters first, then as that bill lists them. Spread liters count as read when each period is divided, with its own tariff and pumps, so other estimates may be cut. A bill that they take over its main meter is trimmed like any other, and they still show as spread.

**Settling.** A household's Settled is its total over the earlier bills as they're now divided, less that total as they were divided one bill ago. Due is Total plus Settled. Either may be negative. In JSON, each share has `settled` and `due`, the statement has `unbilled_liters`, and the `source` of spread liters is `spread`.

**Refusals.** An empty list is refused. So is a list with any of these mistakes, and the message gives the bill's number:
- A period doesn't start the day after the previous one ends.
- The households differ from the previous bill's.
- An opening is above the last known reading, after a bill with no closing.
- A stretch's meter ran backward, or its liters are more than its periods' room and tolerance left, both counted as if nothing had ever been spread.
- A bill has a mistake of its own once its readings are carried, or a sum is too large to count.

## Limits
- Estimates that don't fit in the main meter's water are cut. While they're being cut, more water on the main meter raises them all, and nothing shows who took it. So an unread neighbor who takes more can then raise the others' Water.
- What an unread household takes beyond its estimate counts as a leak. It leaves the neighbors' Water alone, but raises their Leaks, and so their totals.
- Meters that count too much can hide a leak. While there's an excess, more water on the main meter alone means less trimming, so it shows in Water and not in Leaks. That goes for an unread household's water too, and it pays no Water in such a bill unless `--settle` later spreads its liters there.
- A wide tolerance lets a misread meter through, and can trim light users to nothing. Say that the main meter has 100,000 liters, with a tolerance of 10%, and two households use 3,000 each. If the third's 94,000 is entered as 103,000, the bill is accepted, and those two are billed for 0 liters.
- Without `--settle`, each bill stands alone, and the neighbors don't get back what they paid for an unread household's extra water.
- Each bill has to be printed by `--settle` while it's the last, or its settlement is lost. If you add two bills before you print, what the first would have settled is never refunded or charged, and nothing shows it.
- A list can't gain or rename a household. Starting a new list, or deleting its old bills, can drop open estimates, which are then never settled.
- Spreading is a guess at when a stretch's water was used, so it can show a leak that isn't there. Liters that are put in the wrong period are missing from the right one, where they count as leaked.
- Because spreading is a guess, overlapping stretches can leave liters unbilled, and together be further over the main meter than the tolerance. The one that's spread last goes short, so it can pay less than a neighbor whose meter counted less.
- After a missed reading, a higher opening could be a late reading, a guess or a new meter, and nothing shows which. So all three are refused, although leaving out a new meter's opening bills the gap between the two meters as water. A new meter that starts just at the last known reading is taken for the old one.
- Settled goes to the name, whoever lives there now.
- Once the bills so far add up to more than 2^63 - 1 coins, `--settle` has to check each one's Dues too, which can take half a minute for ten years of 1,000 households.
- `--settle` keeps no record of what was sent. If you edit an earlier bill, the difference that the edit makes to it is never settled.
- Any other difference between two names still counts. "1A" and "1 A" are two households, and so are names with look-alike letters from different alphabets, such as a Latin A and a Cyrillic one.
- A control character in a name, such as a tab, prints as U+FFFD, and so does a direction override, embedding or isolate. Such a name can't be copied from the table into `--for` as it is. Type a space for a tab, and leave the direction characters out.
- A `Ledger`'s `bills` are only for `billing.divide`, since spread liters stand in them as a meter that was read from 0. When those of examples/two_months.json were saved and settled again with an August, they billed 3A for 19,000 liters in place of 3,000. Keep the bills as they were entered, and settle those.

## The library
`billing.divide` takes a `Building`, and returns a `Statement` or fails with a `Refusal`. It does no input or output. [examples/library.stet](examples/library.stet) is a whole program that calls it:

```stet
statement = billing.divide(building)
for share in statement.shares { Console.print("{share.name} pays {share.total} cents") }
```

A share's `usage.trimmed_liters` is what was trimmed off its meter. It isn't in the JSON.

`settling.settle` takes a list of `Building`s, and returns the last one's `Statement` or fails with a `settling.Refusal`. It fills in `settled`, `due` and `unbilled_liters`, which `billing.divide` leaves as none. A `ledger.Ledger` has all the bills as they now stand, ready for `billing.divide`.

The parts can be used alone too, such as `serial.charges` and `serial.leak_charges` for the layers, and `metering.balance` for the estimates. [examples/parts.stet](examples/parts.stet) calls each one. `names.key` gives what's compared of a name, and `names.is_blank` says whether a `Household` would refuse it.

To use the library in another Stet project, run this there, with the path of this project's src folder:

    $ stet add PATH/src water/billing

Then write `import water/billing`, and for the other modules, `import water/billing/building` and so on.

## The proofs in full
The proofs are about the library's `billing.divide`, `share_of` and `settling.settle`. Reading the input and printing the answer are only tested. What a household used means the liters on its bill, so an unread household's water beyond its estimate counts as a leak.

The first three lists are about single bills. With `--settle`, they hold for each bill once its readings are carried and spread, and say nothing of Settled, Due or unbilled liters. So over a whole stretch, using less can cost more, and overlapping stretches can be further over the main meter than the tolerance.

These hold for every building:
- `divide` ends, and never panics, so nothing overflows and no item is negative. Running out of memory isn't covered.
- It's refused just if it has a repeated name, a pump that serves nobody, a meter that ran backward, an excess that the rules above don't accept, or a bill or an estimate beyond 2^63 - 1. The mistake that a refusal names is really there.
- If it's accepted with no tolerance, it's accepted with any, and gets exactly the same statement.
- Two names that differ only in invisible characters count as a repeated name. The rest of how names are compared is only tested.

These hold for every building whose bill is divided:
- `share_of` finds a household's own share by its name. Adding or leaving out invisible characters never changes what a name finds.
- The shares add up to the bill, to the coin. The bill is the tariff's cost of the main meter's water, plus the standing charge and the pumps. Each share is the sum of its items.
- Of two households on the same floor with the same person-days, the one that used less doesn't pay more in total. That holds for the liters on the bill, and for what their meters counted before trimming.
- The households' Leaks add up to exactly what the leak added to the bill.
- No household pays for tiers that only its heavier neighbors reached. If they all used and paid just what it does, Water would add up to no more than the households' water would then cost, and Leaks to no more than the leak would add.
- The households' liters, common use and leaks add up to the main meter, and a meter that was read is billed as read, less what's trimmed.
- The meters that were read are no further over the main one than the tolerance. Exactly the excess is trimmed and reported, and it leaves no leak, and no liters for an estimate.
- Trimming takes the same from every household, or all that it has if that's less. Odd liters come off the lightest users, and in a tie off the one listed first.
- Person-days leave out exactly the vacant days, even if vacancies overlap.
- An estimate is the person-days at the rate of the household's history, or else at the standard one. If the estimates don't fit in the bill's room, and only then, all are cut in the same proportion and rounded down.
- Common use, the standing charge and each pump are divided as the table above says. Each exact share is rounded down, and the odd coins go to those that lost most, with ties settled as NOTES.md says.

These hold for any two bills that are both divided, and differ in just one of these ways:
- If more water goes through one household's meter and the main one, everybody who was billed for fewer liters than it keeps exactly the same Water and Leaks.
- If no estimate was cut and nothing was trimmed, and more water goes through the main meter alone, to a leak or an unread household, everybody's Water stays exactly the same.
- If tiers change that only a household's heavier neighbors took the building into, its whole share stays exactly the same. If the leak would have reached those tiers anyway, that holds just for its Water and Common.
- If pumps that don't serve a household's floor are added, removed or repriced, its whole share stays exactly the same.

These hold for every list of bills that's settled:
- Due is Total plus Settled. Settled adds up to zero, and Due to the last bill, to the coin.
- Nothing is settled twice or missed: a household's Due is how much its shares of all the bills have grown since one bill ago. So its Dues so far add up to those shares, unless an earlier bill was edited.
- If no stretch ends in a bill, everybody's Settled is zero. The proof takes that to mean that no share is marked as spread, and the marking is only tested.
- Carrying and spreading change nothing in a bill but its households' readings and histories. Each household's liters, items and total are those that `billing.divide` then gives for the last bill.
- Given a household's last known reading and its unread periods since, only a lower opening drops their estimates. With any other that's accepted, they stay open until a closing ends their stretch, whose liters count from that reading.
- Given a stretch's liters, and its periods' person-days, room and tolerance left, the four steps of spreading are followed exactly. So no period gets more than its room and tolerance left, and liters are only left over once all of both is used.

These prove that the money follows the readings, but not that the right readings are carried and spread. A stretch that was overlooked could leave all of the proofs true. Keeping each household's readings and each period's room and tolerance from bill to bill is only tested, and so is which lists are refused.

## What's checked at run time
- The rules of the input's types, such as that prices never fall, that no amount is negative and that no name is blank, are checked whenever such a value is read or built.
- The parts that can be used alone, such as `serial.charges`, check their `require` lines on every call, and panic if one is broken.

## The tests in full
These are tested, and not proved:
- A household's Water is within rounding of the exact serial share, and its Leaks within rounding of the two parts in the table.
- Using less never costs more between floors too, if the same pumps serve both.
- A heavier user who takes more leaves a lighter meter's Water and Leaks alone even if both were trimmed to nothing.
- Whitespace, case and how an accent was typed are ignored in a name, and other differences count. Which characters are invisible or whitespace, and so which names are blank, is tested for every code point.
- The right openings and histories are carried, and the right stretches are found, with their liters, order, room and tolerance left.
- Repeating a last known reading as an opening gives the same answer as leaving it out, and a higher one after a missed reading is refused.
- Over a whole list, no liter is left unbilled while a period of its stretch has room or tolerance left.
- Spread liters go into the right bills, are marked as spread, and leave the meters that were read alone.
- `--settle` reports the right liters as common use, leaks, excess and unbilled.
- The right lists of bills are refused, and for the right bill, including by the limit that tolerances put on a stretch.
- Tolerances change nothing in a list that's accepted without them and never leaves liters unbilled, and `settle` doesn't panic.
- The command reads the JSON and the options, and gives the right output and exit code. The table and the slips of drawn buildings are read back and compared with their statements, and each run on this page prints just what's shown.
- Another project can add the library, and both programs in examples/ print the right answers there.
- The command copes with large inputs. A script runs it on 100,000 households, with and without an excess, and each run takes under a second. Another settles ten years of monthly bills for 1,000 households, with and without tolerances, and each run takes under a second.

The tests also compare whole statements and refusals of drawn buildings with a plain model, [src/model.tests](src/model.tests), which calls none of the library's functions. [src/settling_model.tests](src/settling_model.tests) does the same for drawn lists of bills, month by month.
