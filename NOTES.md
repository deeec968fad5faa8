# Notes

## Rules that must always hold
All but rules 8 and 9 are for both `compare` and `compare_by_blocks`.

1. Nobody is lost or counted twice. Participant counts are exact after any merge, and a record or a
   merge that's refused changes nothing.
2. I get the same answer however my records were ordered, split up and merged.
3. A 95% interval holds the true difference about 95 times in 100, for ratios as well as averages.
   Where the data are too rare or skewed for that, at most about 5 results in 100 miss with no caution,
   unless:
   - the treatment itself skews the outcome;
   - by blocks, the groups' numbers in a block are unequal, and either uneven soil hides a rare outcome
     or the denominators are very uneven;
   - there's a rare stratum of big spenders; or
   - the noise comes mostly from a group with just two participants in a stratum.
4. Every group is corrected by the same coefficient, and no group is corrected when the earlier
   measurement doesn't vary.
5. If the groups didn't fill as planned, overall or in any one stratum, I can't get a result without
   the warning, whatever I set aside, and a sound split still gets one no more often than my false
   alarm rate. The warning is the whole experiment's, so setting strata aside neither clears one nor
   starts one.
6. I'm never handed a NaN, an infinity or a backward interval as if it were an answer.
7. If either compared group shows no noise, I can't get a result without the caution.
8. By blocks, good or bad soil can't pass for a difference. Adding one amount to every group's ratio
   in a block moves neither the absolute difference nor its interval.
9. By blocks, each participant of a compared group is in just one of a used block, a block that's
   listed as left out, and a stratum that's listed as set aside.
10. No numerator, denominator or earlier measurement in a stratum that I set aside can move a ratio, a
    difference or an interval.
11. Setting strata aside never changes my totals, so a later comparison, merge or save is as it would
    have been.
12. With no correction, by blocks or in a single stratum, records of 0/0 neither clear a caution nor
    start one.
13. Rounding in my decimals never passes for noise, or for an earlier measurement that varies.
14. A 95% relative interval holds the truth about 95 times in 100 on normal data, for a large effect as
    well as a small one.

## Other rules
- Plans only match if they list the same groups, with the same weights, in the same order.
- `compare`'s intervals are about the participants in the experiment, with the mix of strata that they
  had. They don't allow for a different mix arriving later.
- With very few degrees of freedom, the fractions that `compare` can't rule out may have a gap in them.
  The relative interval may then end on either side of the gap, but holds 0 just when the absolute one does.
- With three or more groups, a warning's `p_value` can depend on the plan's order. The check is also
  cautious then, so a split can be some way past the false alarm rate and get no warning.
- Names of groups and strata are compared exactly, and strata are listed in the order of their bytes.
  A record with no stratum is in the one named "".
- With strata set aside, the rules for ratios, intervals, pooling, the correction and the caution are
  about the other strata alone. So a group can fail as too small, however large its whole count is.
- If everybody is in one stratum, a warning lists no strata.
- A denominator of 0 is allowed, as for a shopper who never visited, and the participant counts.
  In a single stratum with no correction, participants with 0 over 0 change no interval.
- `compare` also skips the correction if the earlier measurement only differs between strata or groups.
  Pooled strata count as one, so a difference between those is corrected for.
- In `compare`, a missing earlier measurement never starts a correction. But a pair doesn't have all
  the variation if, in some other group or stratum, a missing one that counts as average differs from
  a known one.
- By blocks, a missing one can start a correction, since it changes the gap between the groups' excesses.
- By blocks, everybody in a block goes into its mean earlier measurement, and into whether it holds two
  different ones, even if their denominator is 0 or their group isn't present. Unused blocks count too,
  unless they're set aside.
- By blocks, the relative interval has the absolute one's degrees of freedom, which also divide the
  baseline's sum of squares. The coefficient's variance is s²/E.
- A ratio or a difference is reported as exactly 0 if the terms that make it up cancel to 100 bits.
- The two sides of the smaller group's rule are equal if they agree to 100 bits. The margin for
  rounding doesn't apply to that rule, or to the one for unequal numbers.
- The margin goes by each block's own numbers, or in `compare` by the root mean square of each group's
  in each stratum. So huge numbers in one don't hide variation in another. But corrected noise also
  comes from the numbers that the coefficient was fitted to, whichever group or stratum those are in.
- A correction that isn't skipped is fitted to all of the earlier measurements, rounding and all.
- `noise_removed` is none if the uncorrected difference's noise is all within the margin.
- Saved totals with impossible numbers, such as a negative variance, are refused when they're read.
