# Reviews

## 2027-01-09, of d362088
I called the package from programs of my own. These showed nothing wrong:
- 1,029 untidy trials by blocks, against the method worked out separately in exact fractions, and 1,500
  by `compare`, against swapping the groups and against leaving the set-aside records out.
- 6,000 experiments at the ends of a float's range, with extreme weights and confidences. These and
  the trials above were also reordered, split, saved as JSON and bytes, and merged.
- Odd names for strata, saved totals cut short at every byte, 10^15 participants, and the times for
  40,000 strata, 1,000 groups and many ties.

I also simulated about 180 designs with a known answer, and gave the same data in different units.

### Bugs, worst first
a is the baseline, and intervals are at 95%. Unless it says otherwise, plans are even and denominators
are 1. By blocks, a list has one participant for each block, with the earlier measurement in brackets.

1. **With decimals, a result that has no noise gets no caution.**
   - Input: by blocks, a has 6.1, 7.8, 10.3 and b has 6.5, 8.2, 10.7.
   - Right: a caution that names both, since every difference is 0.4. The same harvests as 61, 78, 103
     and 65, 82, 107 get it.
   - Seen: `0.4 (0.4 to 0.4)`, with no caution. In 10,000 drawn trials of three blocks, weighed to a
     tenth, 99 had equal differences, and 66 of those got no caution.
   - `compare` does it too, against rule 7. a has 9.99/1, 19.98/2, 49.95/5, 29.97/3, and b has 12.99/1,
     38.97/3, 25.98/2, 64.95/5. That gives `3 (3 to 3)` with no caution. In cents, both are named.
   - NOTES.md does say that ratios by blocks are compared exactly, and two tests say "noise counts
     however slight it is". But here the user's numbers have none, and the unit decides the caution.
2. **With decimals, the correction by blocks can give a difference of 10^15.**
   - Input: a has 6 [5.2], 8 [8.2], 10 [9.2], 7 [7.2], 9 [8.2]. b has 8 [6.2], 7.5 [9.2], 12.5 [10.2],
     7.5 [8.2], 10.5 [9.2].
   - Right: 1.2 (-0.29516 to 2.6952), with the correction skipped as not varying, since each of b's
     earlier measurements is 1 above a's. That's what it gives if they're written as 52, 62 and so on.
   - Seen: `-9.8516e+14 (-6.253e+15 to 4.2827e+15)`, and a corrected harvest of -4.9258e+14 for b, with
     no caution. 54 of 10,000 drawn trials of three blocks, measured to a tenth, had a difference over 10^9.
3. **`compare`'s relative interval is too narrow for a large effect in small groups, on normal data.**
   - Input: plan 2 to 1. a has six participants, drawn with a mean of 100, and b has three with a mean
     of 10. Both are normal, with a standard deviation of 3.
   - Right: it holds -90% about 95 times in 100, by rule 3. The absolute interval held its truth in 95.0%.
   - Seen: it held in **87.3%** of 20,000 runs, and none had a caution. It's 91.7% for a fall of a half,
     91.2% for a doubling from three against six, and 92.2% for -90% with four in each group.
   - In one call: b has 8, 10, 12. If a has six of exactly 100, it's -94.97% to -85.03%. If a has 96, 98,
     100, 100, 102, 104, the added noise *narrows* it, to -92.87% to -87.12%.
4. **By blocks, records of 0/0 clear the caution for unequal numbers, and leave the bias.**
   - Input: ten blocks. In five, a has 1/5 and 6/15, and b has 1/5. In the others, a has 1/5 and 7/15, and
     b has 6/15. The plan is even, and b's second participant in each block is lost and recorded as 0/0.
   - Right: the caution that it gets without those ten records, since they change no ratio or interval.
   - Seen: the same -0.075 (-0.13155 to -0.018446), with no caution or warning. Take 100 such blocks, where
     shoppers make 1 to 20 visits, and buy on each with a chance of 0.1 + 0.02 × visits. With no true
     difference, **28.7%** of 10,000 results missed with no caution, against 0.2% without the 0/0 records.
5. **Two kinds of skewed data miss with no caution far more often than rule 3's 5 in 100.** README.md
   mentions both, with no rate, and rule 3 excepts neither. The treatment does nothing in these.
   - By blocks, with unequal numbers and no soil. For normal z and e, a denominator is exp(σz), and its
     ratio is 5 + z/2 + e. Of 10,000 results, **12.8%** missed with no caution for σ = 1.5 and 30 blocks
     of three against one, and **17.8%** for σ = 2 and 100 blocks of two against one.
   - `compare`, with a rare stratum. One participant in 200 is in "big" and spends about 1,000, and the
     rest spend about 10. With 1,000 against 500, as planned, **10.9%** of 20,000 missed with no caution.
     With 1,000 each and 3 in 1,000 in "big", it's 7.8%.

### For the owner to decide
These follow the written rules, but could hurt a user.
- **Whole strata that go to one group get no warning, if they're small.** I gave 100 strata of 15 to
  each group, as when a fault assigns by shop and not by shopper. Where shops differ, 57% of 300 results
  missed a true difference of 0, with no warning or caution. The only sign is "pooled as one: 200 strata".
- **Setting a stratum aside can leave a broken split with no warning** (the open question in NOTES.md).
  One stratum has 20,000 of each group, and twenty have 30 against 20. With the first set aside, the
  answer rests on 600 against 400, and has no warning. Those records get one by themselves.
- **Already accepted, and still so:** merging the same totals twice turned 3.3333 (-2.5257 to 9.1924)
  into a clear win, 3.3333 (0.36147 to 6.3052), and one changed digit in saved totals narrowed it unnoticed.
