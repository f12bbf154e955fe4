# Reviews

## 2027-01-08, after `tolerance_percent` (606a196)
**No bug was found.**

### What was tried
All of it was on the built command. The library wasn't called from another project.
- 4,000 drawn lists of bills, month by month, against a model written for this review. It agreed on every liter and coin of 11,227 statements (623 trimmed, 2,496 with a stretch ending), on the Dues so far, and on which bill is named in 979 refusals.
- The tolerance's edge and rounding, ties, households trimmed to nothing, and trimming with estimated common use, vacancies and stretches.
- Wrong values of `tolerance_percent` and `price`, repeated and unknown fields, a file cut short, other encodings, the same bill twice, a list inside a list, a link, a folder, a full disk, and the command's own output as its input.
- Names with odd Unicode or control characters, `--places` at and beyond its limits, 2^63 - 1 liters, and the years 1 to 9999.
- With 100 pumps, 100,000 trimmed households took 0.7 s. Ten years of bills for 1,000 took under 3 s, however many meters were unread.

### For the owner to decide
Each of these follows a ticket, README.md or NOTES.md, but could hurt a resident. The tariff is that of examples/two_months.json, and each household has one resident unless it's said otherwise.

1. **With a tolerance, an unread household keeps the whole excess as a discount.** June and July each have 20,000 liters on the main meter and a tolerance of 10%. B uses 3,000 a month and C 15,000. A isn't read in June, and its meter shows 7,000 for the two months. A is billed for 4,000 liters and pays 10.80, while B pays 13.20 for 6,000. Had A been read, all three would have shared the excess. README.md's limits only warn of this for overlapping stretches.
2. **Trimming now lets a retyped opening through.** Both months have 20,000 liters and 10%. B uses 7,000 a month, C 12,000 and A 1,000. A isn't read in June, and July's bill repeats its opening of 0, with a closing of 2,000. With no tolerance that's an excess to refuse. Now June's estimate stands, so A pays for 2,666 liters, and 333 come off each neighbor. The only sign is the usual line about trimming.
3. **One misread meter can make the neighbors' water free.** The main meter has 100,000 liters, with 10%. A and B use 3,000 each, and C's 94,000 is entered as 103,000. A and B are billed for 0 liters, and C for 100,000.
4. **One unread meter turns the tolerance off, even in an empty apartment.** The main meter has 20,000 liters, with 2%. B and C come to 20,300, and A has no residents and no closing. The bill is refused, and the message doesn't say that A's reading is what's missing. With `--settle`, so is the bill in which A is read again, if it has an excess.
5. **No tolerance limits what overlapping stretches leave unbilled.** Two months have 10,000 liters each and no tolerance. C uses 4,000 a month, and A and B each show 12,000 for the two. That's 60% over the main meter, and it's accepted: A is billed for 12,000 liters, and B for none. The owner has kept this limit, but it's an exception to rule 15 that NOTES.md doesn't name.
6. **Overlapping stretches can invent a leak, even when every meter is exact.** From June to August, A uses 10,000, 2,000 and 5,000 liters, B 5,000, 13,000 and 5,000, and C 5,000 a month. A isn't read in June, nor B in July. In the end 4,098 of B's liters are unbilled, and June keeps a leak of that size, for which C pays 3.28.
7. **Metered common use that's over the main meter by itself is refused within the tolerance,** as with 1,010 liters against 1,000 at 2%. This is the open question in NOTES.md.

These limits in README.md were tried too, and are as it says:
- An unread neighbor's extra 20,000 liters took a light user's total from 9.30 to 46.50, all of it in Leaks.
- With estimates cut, 4,000 more liters on the main meter took the lighter household's Water from 1.92 to 2.88.
- A leak of 300 liters in README.md's trimmed example took 1A's Water from 2.40 to 2.52, and Leaks stayed at 0.
- Adding 10,000 liters to June's main meter in examples/two_months.json changed 1A's Settled from -4.00 to -9.60, which refunds money that it never paid.
- Names that differ by a look-alike, such as a non-breaking hyphen for a plain one, are two households.
