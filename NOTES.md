# Notes

## Rules that must always hold
These are for both `compare` and `compare_by_blocks`, unless they say otherwise.

1. Nobody is lost or counted twice. Participant counts are exact after any merge, and a record or a
   merge that's refused changes nothing. By blocks, each participant of a compared group is in just one
   of a used block, a block that's listed as left out, and a stratum that's listed as set aside.
2. I get the same answer however my records were ordered, split up and merged.
3. A 95% interval, absolute or relative, holds the truth about 95 times in 100, for ratios as well as
   averages, and for a large effect as well as a small one. Where the data are too rare or skewed for
   that, at most about 5 results in 100 miss with no caution. The exceptions, for both intervals, are that:
   - the treatment itself skews the outcome;
   - by blocks, the groups' numbers in a block are unequal, and either uneven soil hides a rare outcome
     or the denominators are very uneven;
   - there's a rare stratum of big spenders; or
   - the noise comes mostly from a group with just two participants in a stratum.
4. Every group is corrected by the same coefficient, and no group is corrected when the earlier
   measurement doesn't vary. Rounding in my decimals never passes for variation.
5. If the groups didn't fill as planned, overall or in any one stratum, I can't get a result without
   the warning, and a sound split gets one no more often than my false alarm rate. The warning is the
   whole experiment's, so setting strata aside neither clears one nor starts one.
6. I'm never handed a NaN, an infinity or a backward interval as if it were an answer.
7. If either compared group shows no noise, I can't get a result without the caution. Rounding in my
   decimals never passes for noise.
8. By blocks, good or bad soil can't pass for a difference. Adding one amount to every group's ratio
   in a block moves neither the absolute difference nor its interval.
9. No numerator, denominator or earlier measurement in a stratum that I set aside can move a ratio, a
   difference or an interval. Nor does setting it aside change my totals.
10. With no correction, by blocks or in a single stratum, records of 0/0 neither clear a caution nor
    start one.

## Other rules
These are the ones that SPEC.md, README.md and METHODS.md don't give.

- Plans only match if they list the same groups, with the same weights, in the same order.
- Names of groups and strata are compared exactly, and strata are listed in the order of their bytes.
  A record with no stratum is in the one named "".
- A denominator of 0 is allowed, as for a shopper who never visited, and the participant counts.
  In a single stratum with no correction, participants with 0 over 0 change no interval.
- Saved totals with impossible numbers, such as a negative variance, are refused when they're read.
- If everybody is in one stratum, a warning lists no strata.
- With three or more groups, a warning's `p_value` can depend on the plan's order. The check is also
  cautious then, so a split can be some way past the false alarm rate and get no warning.
- `compare`'s intervals are for the mix of strata that the participants had. They don't allow for a
  different mix arriving later.
- With very few degrees of freedom, the fractions that `compare` can't rule out may have a gap in them.
  The relative interval may then end on either side of the gap.
- By blocks, the baseline's sum of squares is divided by the difference's degrees of freedom.
- Pooled strata count as one for the correction, so a difference between them in the earlier
  measurement is corrected for.
- A missing earlier measurement can start a correction by blocks, since it changes the gap between the
  groups' excesses. In `compare` it never does. But a pair doesn't have all the variation if, in some
  other group or stratum, a missing one that counts as average differs from a known one.
- By blocks, everybody in a block goes into its mean earlier measurement, and into whether it holds two
  different ones, even if their denominator is 0 or their group isn't present. Unused blocks count too,
  unless they're set aside.
- A ratio or a difference is reported as exactly 0 if the terms that make it up cancel to 100 bits, and
  the two sides of the smaller group's rule for the caution are equal if they agree that far.
- The margin goes by each block's own numbers, or in `compare` by the root mean square of each group's
  in each stratum. So huge numbers in one don't hide variation in another. But corrected noise also
  comes from the numbers that the coefficient was fitted to, whichever group or stratum those are in.
- `noise_removed` is none if the uncorrected difference's noise is all within the margin.
