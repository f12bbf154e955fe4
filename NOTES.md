# Notes

## Open questions
1. Should a trimmed bill say that the estimates were cut when they were all 0? It doesn't, as in the ticket's case of the empty, unread 1A. Yet if 1A takes 300 more liters there, nothing is trimmed and 2A's Water goes from 13.20 to 13.56. So for rule 3, such an estimate is taken to count as cut.

## Rules that must always hold
1. Our shares add up to the building's bill, to the smallest coin.
2. If I use less than a neighbor who is otherwise like me, I don't pay more.
3. While common use stays the same and no estimate is cut, my consumption charge doesn't rise when a heavier user takes even more, whether or not their meter was read.
4. I don't pay for a tier that the building wouldn't have reached if nobody had used more than I did.
5. Every liter on the main meter is counted once, and a meter that was read is never overruled by an estimate.
6. I don't pay for a pump that doesn't serve my floor.
7. When a heavier user takes more through a meter that was read, neither my consumption charge nor my leak charge changes.
8. The leak charges come to exactly what the leak added to the bill, and no item is negative.
9. A building is only refused for a mistake that it really has.
10. Adding an invisible character to a name never makes it a different household, in the list, in `--for` or from bill to bill.
11. Settled adds up to zero, so Due adds up to this bill, to the coin.
12. Nothing is settled twice or missed: my Dues so far add up to my shares of those bills as they're now divided.
13. If no stretch ends in a bill, everybody's Settled is zero.
14. Whatever is accepted with no tolerance, and never leaves liters unbilled, gets exactly the same answer with any tolerance.
15. No bill is accepted whose meters are further over the main one than its tolerance. The exception is that overlapping stretches may be further over it together, since each is judged as if nothing had been spread.
16. Repeating my last known reading as my opening gives exactly the same answer as leaving it out.
17. No liter is left unbilled while a period of its stretch has room or tolerance left.

With `--settle`, rules 1 to 8 are about each bill as it's divided, with spread liters counted as read, and not about a whole stretch, Settled or Due. In a bill that's trimmed, rules 2, 3 and 7 hold whether use is compared by the meters or by the trimmed liters, and for rule 3 an unread household's estimate counts as cut, even if it was 0.

## Other rules
- Layers are per household, so a "heavier user" is one that used more liters. Sizes count only toward estimates and common use.
- The tariff's cost is rounded once for the whole volume, with half a coin going up. Taxes have to be included in the prices.
- A consumption charge is rounded down, and heavier users pick up the odd coins, since rules 2 and 3 need that. So the heaviest can pay a few coins more than the exact share, and under 8 more among 1,000 households.
- A leak charge's two parts are rounded down as one, and heavier users pick up the odd coins in the same way. The heaviest also takes the rounding of the bill itself, so up to one coin more. Leak charges can thus differ by a few coins even when all the water has one price.
- The other items are each split to within a coin of the exact share, and so is each pump. In a tie, the heavier user gets the odd coin.
- Of two households that used exactly the same, the one that's listed later gets any odd coins. If both were trimmed to nothing, the one whose meter counted more gets them, since rule 2 needs that.
- Metered common use is never trimmed, so if it's over the main meter by itself, the bill is refused at any tolerance.
- Nobody is trimmed below zero. What a household's liters can't cover comes off the others, as evenly as possible.
- An estimate of 0, for a household or for common use, isn't said to be cut, even in a bill that's trimmed.
- An estimate from a history is rounded to the nearest liter, with half a liter going up.
- An estimate never depends on what the neighbors used, apart from this: estimates (including one for common use) that come to more than the meters leave unexplained are all cut in proportion, and the few liters lost to rounding count as a leak.
- What an unread household uses beyond its estimate can't be told from a leak, and is shared as one. Rule 4 counts it as a leak too.
- Leave out an opening reading that wasn't taken. The household is then estimated again, unless `--settle` finds that a stretch has ended. An opening that's worked out from the last estimate brings in water that the main meter didn't count in this period, which can hide a leak, invent one or get the bill refused.
- A vacant apartment pays for leaks, the standing charge and whatever its own meter shows.
- Common use is split equally if nobody was at home at all, and so is a pump whose floors used no water.
- Case is ignored by Unicode's default rules, so Weiß and Weiss are one name, and the Turkish IŞIK and Işık are two.
- Joiners and variation selectors count as invisible, even where they change the shape of a letter or an emoji. A zero-width space isn't a space, so "1A" with one in the middle is 1A, and not "1 A".
- In the table and on a slip, a name's invisible direction marks are left out, and a control character or a direction override, embedding or isolate shows as U+FFFD.
- These are refused: a tariff whose price falls, a meter that ran backward, private meters that add up to more than the main one (common use's included) and can't be trimmed, a `tolerance_percent` that isn't a whole number from 0 to 10, a pump that serves nobody, a blank name, a name that's listed twice, an unknown JSON field, and a bill or an estimate beyond 2^63 - 1.
- A history that's entered counts for its own bill only. One that's carried outlasts a new meter, and never comes from spread liters.
- A household's last known reading is its latest closing or entered opening, whichever came later.
- A closing with no known opening before it settles nothing, but is the next bill's opening.
- An estimate for common use takes no room, so spread liters can cut it.
- A stretch takes both its room and its tolerance before the next one is spread.
- Each period's tolerance is rounded down before a stretch's are added. The room that a refused stretch is said to have leaves them out.
- A list is refused for the first bill that has a mistake, or that would have been refused when it was the last. A mistake in the JSON or in a field's own rules comes before those.
- The sums that can be too large to count are a bill's unbilled liters and a household's Settled or Due, if they don't fit in a signed 64-bit number.
