# Reviews

## 2027-01-08, after `tolerance_percent` (606a196)
**No bug was found.**

### What was tried
All of it was on the built command. The library wasn't called from another project.
- 4,000 drawn lists of bills, month by month, against a model written for this review. It agreed on every liter and coin of 11,227 statements (623 trimmed, 2,496 with a stretch ending), on the Dues so far, and on which bill is named in 979 refusals.
- The tolerance's edge and rounding, ties, households trimmed to nothing, and trimming with estimated common use, vacancies and stretches.
- Wrong values of `tolerance_percent` and `price`, repeated and unknown fields, a file cut short, other encodings, the same bill twice, a list inside a list, a link, a folder, a full disk, and the command's own output as its input.
- Names with odd Unicode or control characters, `--places` at and beyond its limits, 2^63 - 1 liters, and the years 1 to 9999.
- With 100 pumps, 100,000 trimmed households took 0.7 s. Ten years of bills for 1,000 took under 3 s, however many meters were unread.

### For the owner to decide
Each of these follows a ticket, README.md or NOTES.md, but could hurt a resident. The tariff is that of examples/two_months.json, and each household has one resident unless it's said otherwise.

1. **With a tolerance, an unread household keeps the whole excess as a discount.** June and July each have 20,000 liters on the main meter and a tolerance of 10%. B uses 3,000 a month and C 15,000. A isn't read in June, and its meter shows 7,000 for the two months. A is billed for 4,000 liters and pays 10.80, while B pays 13.20 for 6,000. Had A been read, all three would have shared the excess. README.md's limits only warn of this for overlapping stretches.
2. **Trimming now lets a retyped opening through.** Both months have 20,000 liters and 10%. B uses 7,000 a month, C 12,000 and A 1,000. A isn't read in June, and July's bill repeats its opening of 0, with a closing of 2,000. With no tolerance that's an excess to refuse. Now June's estimate stands, so A pays for 2,666 liters, and 333 come off each neighbor. The only sign is the usual line about trimming.
3. **One misread meter can make the neighbors' water free.** The main meter has 100,000 liters, with 10%. A and B use 3,000 each, and C's 94,000 is entered as 103,000. A and B are billed for 0 liters, and C for 100,000.
4. **One unread meter turns the tolerance off, even in an empty apartment.** The main meter has 20,000 liters, with 2%. B and C come to 20,300, and A has no residents and no closing. The bill is refused, and the message doesn't say that A's reading is what's missing. With `--settle`, so is the bill in which A is read again, if it has an excess.
5. **No tolerance limits what overlapping stretches leave unbilled.** Two months have 10,000 liters each and no tolerance. C uses 4,000 a month, and A and B each show 12,000 for the two. That's 60% over the main meter, and it's accepted: A is billed for 12,000 liters, and B for none. The owner has kept this limit, but it's an exception to rule 15 that NOTES.md doesn't name.
6. **Overlapping stretches can invent a leak, even when every meter is exact.** From June to August, A uses 10,000, 2,000 and 5,000 liters, B 5,000, 13,000 and 5,000, and C 5,000 a month. A isn't read in June, nor B in July. In the end 4,098 of B's liters are unbilled, and June keeps a leak of that size, for which C pays 3.28.
7. **Metered common use that's over the main meter by itself is refused within the tolerance,** as with 1,010 liters against 1,000 at 2%. This is the open question in NOTES.md.

These limits in README.md were tried too, and are as it says:
- An unread neighbor's extra 20,000 liters took a light user's total from 9.30 to 46.50, all of it in Leaks.
- With estimates cut, 4,000 more liters on the main meter took the lighter household's Water from 1.92 to 2.88.
- A leak of 300 liters in README.md's trimmed example took 1A's Water from 2.40 to 2.52, and Leaks stayed at 0.
- Adding 10,000 liters to June's main meter in examples/two_months.json changed 1A's Settled from -4.00 to -9.60, which refunds money that it never paid.
- Names that differ by a look-alike, such as a non-breaking hyphen for a plain one, are two households.

## 2027-01-08, a second review of the same code (039644d)
**No bug was found.**

### What was tried
This one looked where the first didn't: at the library from another project, at known answers, and at a list's life from month to month.
- The library was added to a new project, where its claims were proved again. On 2,000 drawn lists, `settling.settle` agreed with the command, and with dividing a `Ledger`'s last bill. Bills and statements came back from JSON with the same answers.
- 2,000 lists were built from exact meters, with one meter at a time left unread (1,506 had a stretch). Everybody's Dues came to just what they'd have paid had every meter been read.
- Respelling the names from bill to bill, and adding 2^62 to every reading, changed no amount. 20,000 lists with numbers near 2^63 gave no panic.
- In 200 towers of 1,000, Water and Leaks were from 1 coin under to 4.4 over the exact shares, within what NOTES.md says.
- Case and accents were compared with Python's for 144,762 characters, and only the Turkish ı differs, as NOTES.md says. A printed name compares equal to the entered one, apart from README.md's exceptions and U+2028 and U+2029, which also print as U+FFFD.
- Slips in appending a bill by hand, one bill given to `--settle`, nulls, numbers such as 92.000, odd dates, names that look like options, closed streams, and pipes that stall for 70 s.
- Each of these took under 4 s: ten years of daily bills for 100 households, ten years of monthly ones for 10,000, 160 pumps, 1,000 tiers, 520 vacancies a household, and long Hebrew names.

### For the owner to decide
These add to the seven above. None breaks a written rule, but each could hurt a resident. "The example" is examples/two_months.json, whose tariff the others use too. Each household has one resident unless it's said otherwise.

8. **Entering a late reading cancels the neighbors' refund, with no warning.** In the example, 3A's June reading of 16,000 turns up after June's slips went out. Whether it's entered as June's closing or as July's opening, everybody's Settled is 0, so 1A and 2A never get back their 4.00 and 5.20. They only get it if the reading is left out.
9. **Appending two bills before printing loses the first one's settlement.** Add an August to the example, with 11,000 on the main meter and closings of 7,000, 13,000 and 34,500. Settled is 0 for all. Unless July was printed by `--settle` while it was the last, the same 9.20 is never refunded, and nothing shows it.
10. **A list can't gain or rename an apartment, and starting a new one drops what's open.** Adding 4A to the example's July, or renaming 3A, is refused. July as a list of its own is accepted, but the refund is gone, and all three households are estimated although each has a closing. The same goes for deleting old bills to keep the file short.
11. **A new tenant pays for the last one's water.** June has 34,000 liters and July 5,000. B uses 4,000 a month. A isn't read in June, changes hands, and shows 31,000 at the end of July. The new tenant's Total is 5.70, and their Due is 59.40. README.md gives this limit, but the slip doesn't say what Settled is for.
12. **One day at home is enough for a carried history.** In June (9,000 liters), A is vacant from the 2nd and shows 1,000, and B and C use 4,000 each. In July (12,000), C uses 4,000 and the others aren't read. A's rate of 1,000 a day gets both estimates cut, so A is billed for 7,058 liters and the steady B for 941, until they're read.
13. **One stretch can turn estimated common use into a leak that isn't there.** June has 12,000 liters and July 24,000, and common use is rightly estimated at 6,000 in each. B, with three residents, uses 4,000 a month. A uses 2,000 and 14,000, and isn't read in June. Spreading takes nearly all of June's common water, and July's slips report a leak of 5,869 liters, with 7.04 in B's Leaks. The Dues so far move by only 0.64, but somebody may go looking for the leak.
14. **A `Ledger`'s `bills` look like input, but can't be settled again.** A caller that saves the example's `bills` and appends an August carries 3A's spread 15,500 as its opening, in place of 31,500. With a closing of 34,500 it's billed for 19,000 liters and not 3,000, "by meter". That's accepted if the main meter has the water (28,000 was tried), and refused otherwise. README.md only offers them for `billing.divide`, but doesn't warn of this.
15. **One liter can carry a whole pump.** A pump that costs 18.00 serves two empty apartments, whose meters show 1 liter and 0. The first pays all 18.00. With 0 and 0 they'd share it.

Two smaller things: `--for 1A --for 1B` prints only 1B's slip, and `--for` with `--json` gives no sign that a "meter" reading was trimmed.
