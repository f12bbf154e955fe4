# Notes

## Rules that must always hold
1. Our shares add up to the building's bill, to the smallest coin. Settled adds up to zero, so our Dues add up to that bill too.
2. If I use less than a neighbor who is otherwise like me, I don't pay more.
3. While common use stays the same, my consumption charge doesn't rise when a heavier user takes even more. If their meter was read, neither that charge nor my leak charge changes at all. For an unread neighbor, the rule holds while no estimate is cut and nothing is trimmed.
4. I don't pay for a tier that the building wouldn't have reached if nobody had used more than I did. Water beyond an unread household's estimate counts as a leak here, and not as its use.
5. Every liter on the main meter is counted once, and a meter that was read is never overruled by an estimate.
6. I don't pay for a pump that doesn't serve my floor.
7. The leak charges come to exactly what the leak added to the bill, and no item is negative.
8. A building is only refused for a mistake that it really has.
9. Adding an invisible character to a name never makes it a different household, in the list, in `--for` or from bill to bill.
10. Nothing is settled twice or missed: my Dues so far add up to my shares of those bills as they're now divided. If no stretch ends in a bill, everybody's Settled is zero.
11. Whatever is accepted with no tolerance, and never leaves liters unbilled, gets exactly the same answer with any tolerance.
12. No bill is accepted whose meters are further over the main one than its tolerance. The exception is that overlapping stretches may be further over it together, since each is judged as if nothing had been spread.
13. Repeating my last known reading as my opening gives exactly the same answer as leaving it out.
14. No liter is left unbilled while a period of its stretch has room or tolerance left.

With `--settle`, rules 2 to 7 are about each bill as it's divided, with spread liters counted as read, and not about a whole stretch, Settled or Due. In a bill that's trimmed, rules 2 and 3 hold whether use is compared by the meters or by the trimmed liters.

## Other rules
### Charges
- Layers are per household, so a "heavier user" is one that used more liters. Sizes count only toward estimates and common use.
- A vacant apartment pays for leaks, the standing charge and whatever its own meter shows.
- Common use is split equally if nobody was at home at all, and so is a pump whose floors used no water.
- The tariff's cost is rounded once for the whole volume, with half a coin going up. Taxes have to be included in the prices.
- A consumption charge is rounded down, and heavier users pick up the odd coins, since rules 2 and 3 need that. So the heaviest can pay a few coins more than the exact share, and under 8 more among 1,000 households.
- A leak charge's two parts are rounded down as one, and heavier users pick up the odd coins in the same way. The heaviest also takes the rounding of the bill itself, so up to one coin more. Leak charges can thus differ by a few coins even when all the water has one price.
- In a tie for an odd coin, the heavier user gets it, and of two that used exactly the same, the one that's listed later. If both were trimmed to nothing, the one whose meter counted more gets it, since rule 2 needs that.

### Estimates
- An estimate from a history is rounded to the nearest liter, with half a liter going up.
- An estimate for common use takes no room. It's cut along with the households' estimates, so spread liters can cut it too.
- The few liters that are lost in rounding the cut estimates count as a leak.
- An estimate of 0, for a household or for common use, isn't reported as cut, even in a bill that's trimmed.
- An opening that's worked out from the last estimate is taken for a reading. It brings in water that the main meter didn't count in this period, which can hide a leak, invent one or get the bill refused. So leave out an opening that wasn't taken.

### Names
- Case is ignored by Unicode's default rules, so Weiß and Weiss are one name, and the Turkish IŞIK and Işık are two.
- Joiners and variation selectors count as invisible, even where they change the shape of a letter or an emoji. A zero-width space isn't a space, so "1A" with one in the middle is 1A, and not "1 A".
- In the table and on a slip, a name's invisible direction marks are left out.

### Lists of bills
- A history that's entered counts for its own bill only. One that's carried outlasts a new meter, and never comes from spread liters.
- A household's last known reading is its latest closing or entered opening, whichever came later.
- A closing with no known opening before it settles nothing, but is the next bill's opening.
- A stretch takes both its room and its tolerance before the next one is spread.
- Each period's tolerance is rounded down before a stretch's are added. The room that a refused stretch is said to have leaves them out.
- A list is refused for the first bill that has a mistake, or that would have been refused when it was the last. A mistake in the JSON or in a field's own rules comes before those.
- The sums that can be too large to count are a bill's unbilled liters and a household's Settled or Due, if they don't fit in a signed 64-bit number.
