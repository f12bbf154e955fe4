# Notes

## Open questions
- **Are layers measured per household or per person?** The spec has *households* share each layer, so they're per household, and a "heavier user" is one that used more liters. Sizes count only toward estimates and common use. Layers per person would be kinder to large families, but then a family that uses more than a single neighbor could raise that neighbor's charge, against rule 3.
- **What does "divided by the floors served" mean?** Here each pump has a cost and a range of floors, and the households on those floors share it by the water that they used. Floors that need two pumps pay toward both.
- **Who pays when a leak pushes the building into a dearer tier?** Common use and leaks take the tariff's first liters, since everybody shares them. So a leak raises consumption charges too. If it took the last liters, a heavy user would raise what the neighbors pay for it.
- **What if the private meters add up to more than the main one?** The bill is refused, since a reading must be wrong. Leaving that reading out gets it estimated.

## Rules that must always hold
1. Our shares add up to the building's bill, to the smallest coin.
2. If I use less than a neighbor who is otherwise like me, I don't pay more.
3. While common use and leaks stay the same, my consumption charge doesn't rise when a heavier user takes even more.
4. I don't pay for a tier that the building wouldn't have reached if nobody had used more than I did.
5. Every liter on the main meter is counted once, and a meter that was read is never overruled by an estimate.
6. I don't pay for a pump that doesn't serve my floor.
