# Reviews

## 2027-01-09, of d362088
I called the package from programs of my own. These showed nothing wrong:
- 1,029 untidy trials by blocks, against the method worked out separately in exact fractions, and 1,500
  by `compare`, against swapping the groups and against leaving the set-aside records out.
- 6,000 experiments at the ends of a float's range, with extreme weights and confidences. These and
  the trials above were also reordered, split, saved as JSON and bytes, and merged.
- Odd names for strata, saved totals cut short at every byte, 10^15 participants, and the times for
  40,000 strata, 1,000 groups and many ties.

I also simulated about 180 designs with a known answer, and gave the same data in different units.

### Bugs, worst first
a is the baseline, and intervals are at 95%. Unless it says otherwise, plans are even and denominators
are 1. By blocks, a list has one participant for each block, with the earlier measurement in brackets.

1. **With decimals, a result that has no noise gets no caution.**
   - Input: by blocks, a has 6.1, 7.8, 10.3 and b has 6.5, 8.2, 10.7.
   - Right: a caution that names both, since every difference is 0.4. The same harvests as 61, 78, 103
     and 65, 82, 107 get it.
   - Seen: `0.4 (0.4 to 0.4)`, with no caution. In 10,000 drawn trials of three blocks, weighed to a
     tenth, 99 had equal differences, and 66 of those got no caution.
   - `compare` does it too, against rule 7. a has 9.99/1, 19.98/2, 49.95/5, 29.97/3, and b has 12.99/1,
     38.97/3, 25.98/2, 64.95/5. That gives `3 (3 to 3)` with no caution. In cents, both are named.
   - NOTES.md does say that ratios by blocks are compared exactly, and two tests say "noise counts
     however slight it is". But here the user's numbers have none, and the unit decides the caution.
2. **With decimals, the correction by blocks can give a difference of 10^15.**
   - Input: a has 6 [5.2], 8 [8.2], 10 [9.2], 7 [7.2], 9 [8.2]. b has 8 [6.2], 7.5 [9.2], 12.5 [10.2],
     7.5 [8.2], 10.5 [9.2].
   - Right: 1.2 (-0.29516 to 2.6952), with the correction skipped as not varying, since each of b's
     earlier measurements is 1 above a's. That's what it gives if they're written as 52, 62 and so on.
   - Seen: `-9.8516e+14 (-6.253e+15 to 4.2827e+15)`, and a corrected harvest of -4.9258e+14 for b, with
     no caution. 54 of 10,000 drawn trials of three blocks, measured to a tenth, had a difference over 10^9.
3. **`compare`'s relative interval is too narrow for a large effect in small groups, on normal data.**
   - Input: plan 2 to 1. a has six participants, drawn with a mean of 100, and b has three with a mean
     of 10. Both are normal, with a standard deviation of 3.
   - Right: it holds -90% about 95 times in 100, by rule 3. The absolute interval held its truth in 95.0%.
   - Seen: it held in **87.3%** of 20,000 runs, and none had a caution. It's 91.7% for a fall of a half,
     91.2% for a doubling from three against six, and 92.2% for -90% with four in each group.
   - In one call: b has 8, 10, 12. If a has six of exactly 100, it's -94.97% to -85.03%. If a has 96, 98,
     100, 100, 102, 104, the added noise *narrows* it, to -92.87% to -87.12%.
4. **By blocks, records of 0/0 clear the caution for unequal numbers, and leave the bias.**
   - Input: ten blocks. In five, a has 1/5 and 6/15, and b has 1/5. In the others, a has 1/5 and 7/15, and
     b has 6/15. The plan is even, and b's second participant in each block is lost and recorded as 0/0.
   - Right: the caution that it gets without those ten records, since they change no ratio or interval.
   - Seen: the same -0.075 (-0.13155 to -0.018446), with no caution or warning. Take 100 such blocks, where
     shoppers make 1 to 20 visits, and buy on each with a chance of 0.1 + 0.02 × visits. With no true
     difference, **28.7%** of 10,000 results missed with no caution, against 0.2% without the 0/0 records.
5. **Two kinds of skewed data miss with no caution far more often than rule 3's 5 in 100.** README.md
   mentions both, with no rate, and rule 3 excepts neither. The treatment does nothing in these.
   - By blocks, with unequal numbers and no soil. For normal z and e, a denominator is exp(σz), and its
     ratio is 5 + z/2 + e. Of 10,000 results, **12.8%** missed with no caution for σ = 1.5 and 30 blocks
     of three against one, and **17.8%** for σ = 2 and 100 blocks of two against one.
   - `compare`, with a rare stratum. One participant in 200 is in "big" and spends about 1,000, and the
     rest spend about 10. With 1,000 against 500, as planned, **10.9%** of 20,000 missed with no caution.
     With 1,000 each and 3 in 1,000 in "big", it's 7.8%.

### For the owner to decide
These follow the written rules, but could hurt a user.
- **Whole strata that go to one group get no warning, if they're small.** I gave 100 strata of 15 to
  each group, as when a fault assigns by shop and not by shopper. Where shops differ, 57% of 300 results
  missed a true difference of 0, with no warning or caution. The only sign is "pooled as one: 200 strata".
- **Setting a stratum aside can leave a broken split with no warning** (the open question in NOTES.md).
  One stratum has 20,000 of each group, and twenty have 30 against 20. With the first set aside, the
  answer rests on 600 against 400, and has no warning. Those records get one by themselves.
- **Already accepted, and still so:** merging the same totals twice turned 3.3333 (-2.5257 to 9.1924)
  into a clear win, 3.3333 (0.36147 to 6.3052), and one changed digit in saved totals narrowed it unnoticed.

## 2027-01-09, of 216dc96, a second look
The code is as the review above found it, so I looked elsewhere, from a program that imports the
package. These showed nothing wrong:
- 775 untidy experiments by `compare`, with the pooling, coefficient and difference worked out separately
  in exact fractions. Shifting every ratio by 10^9, rescaling the earlier measurement as a timestamp, and
  scaling numerators with denominators moved no absolute interval. More confidence never narrowed one.
- 600 two-group splits of up to 10^8 participants and weights to 2^32, against a plain sum of chances.
- Saved totals with a repeated stratum, doubled, nested or reordered. None of 5,792 changes to one digit
  or bit caused a panic, in reading or in either comparison.
- Times for 100,000 blocks, 200 groups in 10,000 strata, 200,000 merges, and values down to 10^-300.
  No call took over 4 s.
- About 130 simulated designs, but for those below. They had a third group that's noisy, often lost or
  on another slope, blocks of very different sizes, earlier measurements that are skewed, missing or
  not in a line with the outcome, and rare outcomes with a real effect.

### Bugs, worst first
Both are in `compare`, and break rule 3. The conventions are as above, and the true difference is 0.

1. **Shoppers with no orders clear the caution on an order's value, and leave the narrow interval.**
   - Input: a has orders of 5, 10, 15, 20, 30, 40, 50 and 70. b has orders of 6 and 8, and six shoppers
     with none, recorded as 0/0.
   - Right: the caution that names b, as it does without those six. They change no ratio or interval,
     and b's still rests on two orders against eight.
   - Seen: the same -23 (-41.597 to -4.4028), with no caution or warning.
   - Take 400 shoppers in each group, of whom 20% of a and 4% of b place one order. Its value is
     lognormal with a sigma of 1.5 in both, so the treatment doesn't skew it. **11.2%** of 10,000 results
     missed with no caution, against 0.2% without the 0/0 records. For 50% and 5% of 300, it's **16.9%**
     against 0.1%. Bug 4 above is alike, but is in the other comparison and its rule for unequal numbers.
2. **With two of each group in a noisy stratum, the corrected interval is too narrow, on normal data.**
   - Input: in "small", each group has 50, whose earlier measurements are normal with a mean of 20 and a
     standard deviation of 3. The outcome is that plus normal noise of 3. In "big", each has two, with
     a mean of 1,000, a deviation of 150 and noise of 50.
   - Right: about 5 misses in 100, or else a caution. The same results' `uncorrected` intervals missed in
     4.2%, and with three of each in "big" the corrected ones missed in 5.7%.
   - Seen: **13.6%** of 20,000 missed, and none had a caution. With 500 of each in "small" and noise of
     1 there, and a deviation of 300 and noise of 100 in "big", 11.1% of 3,000 did.
   - A noisy pair does it with no strata or correction too. With a plan of 2 to 1, four of a with a
     deviation of 1 against two of b with a deviation of 4 missed in 9.7% of 20,000, with no caution.

### For the owner to decide
- **A stratum where one group has only 0/0 records isn't pooled, so its soil passes for a difference.**
  In "north", both groups have 10, 11, 12. In "south", a has 20, 21, 22, and b's three plots are lost and
  recorded as 0/0. `compare` gives a clear loss, -5 (-6.9632 to -3.0368), with no caution, warning or
  pooling to show for it. Without those records it gives -5 (-10.819 to 0.81856), and says that it pooled.
  The proved "at least two of every group in each stratum" counts such participants. Where plots were
  lost at random, under 4% of results missed, so this follows the rules.
- **`compare`'s corrected relative interval can be too narrow for anybody outside the experiment.** Give
  200 in each group an earlier measurement with a mean of 100 and a deviation of 30, and an outcome of
  that plus noise of 3. b gains 30. The interval missed +30% in **22%** of 10,000 results, with no caution,
  and a larger sample doesn't help. With noise of 10 it's 6.3%. It does hold the gain over those 400
  people's own mean in 95%, which is all that NOTES.md promises. But README.md doesn't give that limit,
  and the absolute interval and the relative one by blocks both held the wider truth about 95 times in 100.
