# One Meter, Many Apartments

Divides a tower's rising-rate water bill by serial cost sharing. The lightest user's volume is a layer that every household reached, so they all share its cost. The next layer is shared by those who used more, and so on up. Modest households don't pay for the expensive tiers that their neighbors reached.

## The command

    $ stet build
    $ tmp/main examples/tower.json
    Household  Reading              Liters   Water  Common  Leaks  Standing  Pumping   Total
    1A         meter                 3,200    3.84    0.46   0.62      4.16     0.00    9.08
    1B         meter                14,500   26.84    1.85   1.59      4.17     0.00   34.45
    2A         estimate (history)    7,800   10.39    0.92   1.59      4.17     2.12   19.19
    2B         meter                 3,900    4.68    0.46   0.62      4.16     1.06   10.98
    3A         estimate (standard)  13,500   24.39    1.39   1.59      4.17     5.40   36.94
    3B         meter                41,000  160.80    0.92  12.90      4.17    16.42  195.21
    All                             83,900  230.94    6.00  18.91     25.00    25.00  305.85

    Common use was 5,000 liters, and leaks took 3,100 liters.

`--for 2A` prints one resident's slip, without the neighbors' readings. `--json` prints JSON, and `--places 0` suits a currency with no cents. A file of `-` is standard input. It exits with 1 for a mistake in the input or an unknown household, 2 for a wrong option, a repeated `--for` or `--places`, or an unreadable file, and 3 if output was lost.

## The input
[examples/tower.json](examples/tower.json) is a whole building. Water is in liters, and money is in the smallest coin, such as cents.

| Field | Meaning |
|-|-|
| `period` | The `first` and `last` days of the bill, both included. |
| `tariff` | `tiers`, each with the `above_liters` where it starts and a `price` in coins per 1,000 liters, to four places. An optional `standing_charge`. |
| `main_liters` | What the utility's meter counted. |
| `tolerance_percent` | How far the building's own meters may be over the main one, as a percent of `main_liters`. It's a whole number from 0 to 10, and 0 if left out. See [Meters that don't quite agree](#meters-that-dont-quite-agree). |
| `common` | Optional: `{"metered": 5000}`, or `{"estimated": 5000}` if it has no meter. |
| `households` | Each has a `name`, a `floor` and `residents`. Optional: its meter's `opening` and `closing` readings, `vacant` periods, and a `history` of `liters` over some earlier `person_days`. |
| `pumps` | Optional. Each has a `lowest_floor`, a `highest_floor` and a `cost` for the period. |
| `standard_daily_liters` | A person's daily use, for estimates with no history. It's 150 if left out. |

Names are compared in one way, in the list, in `--for`, from bill to bill and in the library. Invisible characters, which are Unicode's default ignorable code points, are left out wherever they stand. In what remains, spaces at either end are ignored, and any run of whitespace counts as one ordinary space. Case, and how an accent was typed, are ignored too. A name that's listed twice is refused, and so is one that has nothing left. JSON gives each name just as it was entered.

A household that lacks either reading is estimated from its person-days, which are its residents times the days that it wasn't vacant. The rate is from its own history, or else the standard. Water that's still unexplained is a leak.

| Item | Is divided |
|-|-|
| Water (the consumption charge) | by layers, which start directly above common use, as if there were no leak |
| Common use | by person-days |
| Leaks, which is all that the leak added to the bill | in two parts, shown as one amount: an equal share of the leaked liters, priced directly above common use, and how much more the household's own layers cost above the leak than without it |
| The standing charge | equally |
| Each pump | by liters, among the households on the floors that it serves |

[NOTES.md](NOTES.md) has the finer rules.

## Meters that don't quite agree
The excess is what the building's own meters, common use's included, come to beyond the main one. The tolerance is `tolerance_percent` of the main meter's liters, rounded down. An excess up to the tolerance is accepted, whoever was read, unless metered common use is over the main meter by itself. Any other excess is refused.

Every estimate is cut to nothing, common use's included. Nobody knows whose meter is off, so the excess comes off the households' liters as evenly as possible, with nobody going below zero. Odd liters come off the lightest users first, and in a tie off the one listed first. The bill is then divided as usual, with no leak. Metered common use stays as read.

Say that the main meter has 20,000 liters, common use 2,000, and three households 2,100, 4,100 and 12,100. With a `tolerance_percent` of 2, Liters shows 2,000, 4,000 and 12,000, each still by "meter", and the table and slips end with:

    The meters were 300 liters over the main one, and were trimmed to fit.

In JSON, the statement has `excess_liters`, but only if there's an excess.

## Settling estimates
With `--settle`, the input is a JSON list of one building's bills, oldest first, each in the form above. Append one each month. The command prints the last, and assumes that each earlier one was sent as `--settle` printed it then. A list without `--settle`, or one bill with it, is refused with a message that says to add it or leave it out.

In [examples/two_months.json](examples/two_months.json), 3A isn't read in June. It's estimated at 9,000 liters, and 6,000 more count as a leak. July's reading shows that they were 3A's, so its neighbors get back what they paid for them:

    $ tmp/main examples/two_months.json --settle
    Household  Reading         Liters  Water  Common  Leaks  Standing  Pumping  Total  Settled    Due
    1A         meter            2,000   2.40    0.60   0.00      3.00     0.00   6.00    -4.00   2.00
    2A         meter            4,000   6.00    0.60   0.00      3.00     0.00   9.60    -5.20   4.40
    3A         meter (spread)  15,500  46.20    1.20   0.00      3.00     0.00  50.40     9.20  59.60
    All                        21,500  54.60    2.40   0.00      9.00     0.00  66.00     0.00  66.00

    Common use was 2,000 liters, and leaks took 0 liters.

**Carrying.** Households are matched by name, in any order. An opening that's left out is the previous bill's closing, if there is one. An unread household with no `history` is estimated from its latest earlier period that had some person-days and both readings, carried or entered. Openings and histories come from the readings as they were before any trimming.

**An opening that's entered** starts afresh, unless the household has no closing in the previous bill, and has an earlier reading. It's then compared with that last known reading:
- If it's equal, it's treated as left out.
- If it's higher, it's refused. Leave it out, so that the estimates get settled.
- If it's lower, it's a new meter, and the open estimates before it are never settled.

**Spreading.** A stretch is two or more periods from a known opening to the next closing, with no reading between. Once that closing arrives, the meter's liters replace the stretch's estimates:
1. Each period gets its part by the household's person-days (by days, if the stretch has none), rounded down, but no more than its room. Room is the main meter's liters, less the meters that were read, common use's included, and liters already spread there. A bill that has an excess has no room, and that much less tolerance left.
2. The rest goes to the stretch's periods, oldest first, as far as they have room.
3. What doesn't fit in their room goes to them, oldest first, as far as each has tolerance left.
4. What still doesn't fit is unbilled. The table and slips of the bill that ends the stretch say how much.

Stretches are spread in the order that they end. Those that end together go fewest liters first, then as that bill lists them. Spread liters count as read when each period is divided, with its own tariff and pumps, so other estimates may be cut. A bill that they take over its main meter is trimmed like any other, and they still show as spread.

**Settling.** A household's Settled is its total over the earlier bills as they're now divided, less that total as they were divided one bill ago. Due is Total plus Settled. Either may be negative. In JSON, each share has `settled` and `due`, the statement has `unbilled_liters`, and the `source` of spread liters is `spread`.

**Refusals.** An empty list is refused. So are these, with the bill's number:
- a period that doesn't start the day after the previous one ends
- households that differ from the previous bill's
- an opening above the last known reading, after a bill with no closing
- a stretch whose meter ran backward, or whose liters are more than its periods' room and tolerance left, both counted as if nothing had ever been spread
- any mistake that a bill can have alone, once readings are carried, or a sum too large to count.

## Limits
- Estimates that don't fit in the main meter's water are cut. While they're being cut, more water on the main meter raises them all, and nothing shows who took it. So an unread neighbor who takes more can then raise the others' Water.
- What an unread household takes beyond its estimate counts as a leak. It leaves the neighbors' Water alone, but raises their Leaks, and so their totals.
- Meters that count too much can hide a leak. While there's an excess, more water on the main meter alone means less trimming, so it shows in Water and not in Leaks. That goes for an unread household's water too, and it pays no Water in such a bill unless `--settle` later spreads its liters there.
- Without `--settle`, each bill stands alone, and the neighbors don't get back what they paid for an unread household's extra water.
- When a stretch's water was used is a guess, so overlapping stretches can leave liters unbilled, and together be further over the main meter than the tolerance. The one that's spread last goes short, so it can pay less than a neighbor whose meter counted less.
- After a missed reading, a higher opening could be a late reading, a guess or a new meter, and nothing shows which. So all three are refused, although leaving out a new meter's opening bills the gap between the two meters as water. A new meter that starts just at the last known reading is taken for the old one.
- Settled goes to the name, whoever lives there now.
- Once the bills so far add up to more than 2^63 - 1 coins, `--settle` has to check each one's Dues too, which can take half a minute for ten years of 1,000 households.
- `--settle` keeps no record of what was sent. If you edit an earlier bill, the difference that the edit makes to it is never settled.
- Any other difference between two names still counts. "1A" and "1 A" are two households, and so are names with look-alike letters from different alphabets, such as a Latin A and a Cyrillic one.
- A control character in a name, such as a tab, prints as U+FFFD, and so does a direction override, embedding or isolate. Such a name can't be copied from the table into `--for` as it is. Type a space for a tab, and leave the direction characters out.

## The library
`billing.divide` takes a `Building`, and returns a `Statement` or fails with a `Refusal`. It does no input or output. [examples/library.stet](examples/library.stet) is a whole program that calls it:

```stet
statement = billing.divide(building)
for share in statement.shares { Console.print("{share.name} pays {share.total} cents") }
```

A share's `usage.trimmed_liters` is what was trimmed off its meter. It isn't in the JSON.

`settling.settle` takes a list of `Building`s, and returns the last one's `Statement` or fails with a `settling.Refusal`. It fills in `settled`, `due` and `unbilled_liters`, which `billing.divide` leaves as none. A `ledger.Ledger` has all the bills as they now stand, ready for `billing.divide`.

The parts can be used alone too, such as `serial.charges` and `serial.leak_charges` for the layers, and `metering.balance` for the estimates. [examples/parts.stet](examples/parts.stet) calls each one. `names.key` gives what's compared of a name, and `names.is_blank` says whether a `Household` would refuse it.

To use the library in another Stet project, run this there, with the path of this project's src folder:

    $ stet add PATH/src water/billing

Then write `import water/billing`, and for the other modules, `import water/billing/building` and so on.

## What's proved
The proofs are about the library's `billing.divide`, `share_of` and `settling.settle`. Reading the input and printing the answer are only tested. What a household used means the liters on its bill, so an unread household's water beyond its estimate counts as a leak.

The first three lists are about single bills. With `--settle`, they hold for each bill once its readings are carried and spread, and say nothing of Settled, Due or unbilled liters. So over a whole stretch, using less can cost more, and overlapping stretches can be further over the main meter than the tolerance.

For every building:
- `divide` ends, and never panics, so nothing overflows and no item is negative. Running out of memory isn't covered.
- It's refused just if it has a repeated name, a pump that serves nobody, a meter that ran backward, an excess that the rules above don't accept, or a bill or an estimate beyond 2^63 - 1. The mistake that a refusal names is really there.
- If it's accepted with no tolerance, it's accepted with any, and gets exactly the same statement.
- Two names that differ only in invisible characters count as a repeated name. The rest of how names are compared is only tested.

For every building whose bill is divided:
- `share_of` finds a household's own share by its name. Adding or leaving out invisible characters never changes what a name finds.
- The shares add up to the bill, to the coin. The bill is the tariff's cost of the main meter's water, plus the standing charge and the pumps. Each share is the sum of its items.
- Of two households on the same floor with the same person-days, the one that used less doesn't pay more in total. That holds for the liters on the bill, and for what their meters counted before trimming.
- The households' Leaks add up to exactly what the leak added to the bill.
- No household pays for tiers that only its heavier neighbors reached. If they all used and paid just what it does, Water would add up to no more than the households' water would then cost, and Leaks to no more than the leak would add.
- The households' liters, common use and leaks add up to the main meter, and a meter that was read is billed as read, less what's trimmed.
- The meters that were read are no further over the main one than the tolerance. Exactly the excess is trimmed and reported, and it leaves no leak, and no liters for an estimate.
- Trimming takes the same from every household, or all that it has if that's less. Odd liters come off the lightest users, and in a tie off the one listed first.
- Person-days leave out exactly the vacant days, even if vacancies overlap.
- An estimate is the person-days at the rate of the household's history, or else at the standard one. If the estimates don't fit in the unexplained water, and only then, all are cut in the same proportion and rounded down.
- Common use, the standing charge and each pump are divided as the table above says. Each exact share is rounded down, and the odd coins go to those that lost most, with ties settled as NOTES.md says.

For any two bills that are both divided, and differ in just one of these ways:
- If more water goes through one household's meter and the main one, everybody who was billed for fewer liters than it keeps exactly the same Water and Leaks.
- If no estimate was cut and nothing was trimmed, and more water goes through the main meter alone, to a leak or an unread household, everybody's Water stays exactly the same.
- If tiers change that only a household's heavier neighbors took the building into, its whole share stays exactly the same. If the leak would have reached those tiers anyway, that holds just for its Water and Common.
- If pumps that don't serve a household's floor are added, removed or repriced, its whole share stays exactly the same.

For every list of bills that's settled:
- Due is Total plus Settled. Settled adds up to zero, and Due to the last bill, to the coin.
- Nothing is settled twice or missed: a household's Due is how much its shares of all the bills have grown since one bill ago. So its Dues so far add up to those shares, unless an earlier bill was edited.
- If no stretch ends in a bill, everybody's Settled is zero. The proof takes that to mean that no share is marked as spread, and the marking is only tested.
- Carrying and spreading change nothing in a bill but its households' readings and histories. Each household's liters, items and total are those that `billing.divide` then gives for the last bill.
- Given a household's last known reading and its unread periods since, only a lower opening drops their estimates. With any other that's accepted, they stay open until a closing ends their stretch, whose liters count from that reading.
- Given a stretch's liters, and its periods' person-days, room and tolerance left, the four steps of spreading are followed exactly. So no period gets more than its room and tolerance left, and liters are only left over once all of both is used.

These prove that the money follows the readings, but not that the right readings are carried and spread. A stretch that was overlooked could leave all of the proofs true. Keeping each household's readings and each period's room and tolerance from bill to bill is only tested, and so is which lists are refused.

## What's checked at run time
- The rules of the input's types, such as that prices never fall, that no amount is negative and that no name is blank, are checked whenever such a value is read or built.
- The parts that can be used alone, such as `serial.charges`, check their `require` lines on every call, and panic if one is broken.

## What's only tested
- That a household's Water is within rounding of the exact serial share, and its Leaks within rounding of the two parts in the table.
- That using less never costs more between floors too, if the same pumps serve both.
- That a heavier user who takes more leaves a lighter meter's Water and Leaks alone even if both were trimmed to nothing.
- That whitespace, case and how an accent was typed are ignored in a name, and that other differences count. Which characters are invisible or whitespace, and so which names are blank, is tested for every code point.
- Which openings and histories are carried, which stretches there are, and their liters, order, room and tolerance left.
- That repeating a last known reading as an opening gives the same answer as leaving it out, and that a higher one after a missed reading is refused.
- That, over a whole list, no liter is left unbilled while a period of its stretch has room or tolerance left.
- That spread liters go into the right bills, are marked as spread, and leave the meters that were read alone.
- The liters that `--settle` reports as common use, leaks, excess and unbilled.
- Which lists of bills are refused, and for which bill, including the limit that tolerances put on a stretch.
- That tolerances change nothing in a list that's accepted without them and never leaves liters unbilled, and that `settle` doesn't panic.
- Reading the JSON and the options, the exit codes, and all that the command prints. The table and the slips of drawn buildings are read back and compared with their statements.
- That another project can add the library, and that both programs in examples/ print the right answers there.
- The size of a real run. A script runs the command on 100,000 households, with and without an excess, and each run takes under a second. Another settles ten years of monthly bills for 1,000 households, with and without tolerances, and each run takes under a second.

The tests also compare whole statements and refusals of drawn buildings with a plain model, [src/model.tests](src/model.tests), which calls none of the library's functions. [src/settling_model.tests](src/settling_model.tests) does the same for drawn lists of bills, month by month.
