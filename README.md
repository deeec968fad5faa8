# uplift
A Stet package that compares averages and ratios, such as purchases per visit, between the groups of
an experiment. It keeps small totals that merge exactly, uses a measurement from before the trial to
cut noise, and warns you if the groups didn't fill as planned, or if one shows too little noise.

Add it with `stet add PATH local/uplift`, where PATH is this folder.

```stet
import local/uplift { PlannedGroup, Record, Totals }

fn main() {
  var totals = Totals.new([PlannedGroup { name: "usual" }, PlannedGroup { name: "new" }])

  // Each plot's fertilizer, its tonnes and hectares, and last year's tonnes per hectare.
  plots = [
    ("usual", 8.2, 2.0, 4.0), ("usual", 5.1, 1.0, 5.2), ("usual", 13.8, 3.0, 4.5),
    ("usual", 7.0, 2.0, 3.6), ("new", 9.6, 2.0, 4.3), ("new", 5.5, 1.0, 5.0),
    ("new", 12.6, 3.0, 3.7), ("new", 10.4, 2.0, 4.6),
  ]

  for (group, tonnes, hectares, last_year) in plots {
    totals.add(Record { group, numerator: tonnes, denominator: hectares, earlier: last_year })
  }

  // The text begins with any warning and caution. Check those yourself if you use the fields.
  result = totals.compare("usual", "new")
  Console.print("{result}")
}
```
```text
new against usual, with 95% intervals
  usual: 4 participants, ratio 4.2625, corrected 4.294
  new: 4 participants, ratio 4.7625, corrected 4.731
  absolute difference: 0.43696 (-0.15613 to 1.0301)
  relative difference: 10.18% (-3.282% to 27.31%)
  correction: coefficient 0.84049, which removed 74.43% of the variance
```
demo/main.stet is a larger example, with strata and with totals from two servers.

## The calls
| Call | What it does |
|-|-|
| `Totals.new(plan)` | Starts with the planned groups. Each has a `weight`, so 9 and 1 plan for 90% and 10%. |
| `add(record)` | Adds a participant. Only `group` and `numerator` are required. `stratum` and `earlier` have to be things that the trial can't have affected. It refuses an unknown group, a NaN, an infinity or a negative denominator. |
| `merge(other)` | Adds other totals with the same plan. To send or save totals, use `json` or `bytes`. |
| `compare(baseline, other)` | Compares any two groups. It also takes a `confidence` (0.95) and a `false_alarm_rate` (0.001), which have to be between 0 and 1, and a list of strata to `set_aside` (none). |
| `compare_by_blocks(baseline, other)` | Takes and returns the same, with each stratum as a block. It pools nothing. |
| `split_warning()` | Checks just the split, overall and in each stratum. A warning has the overall `sizes`, and lists the `strata` that are off, in order of name. Its text shows the first three. |
| `participants(group)`, `participants_in(group, stratum)` | Return exact counts. A group can have up to 2^53. |

A comparison has each group's ratio, the `absolute` and `relative` differences with their intervals,
the `correction` that was used, the fraction of the variance that it removed (`noise_removed`), the
`uncorrected` difference, the `caution` and the `warning`. `relative` is none if the baseline can't be
told from 0.

`compare` fails unless every planned group has two participants with denominators above 0, or if an
answer is too large for a float. Its failure carries the warning too.

By blocks, a comparison also has `blocks`, with the number `used`, and those `left_out` that have
participants of either compared group, in order of name and with both counts. Each group's
`participants` is still its whole count. It fails with `too_few_blocks` if fewer than two can be used,
and other groups' sizes don't matter.

## Methods and limits
[METHODS.md](METHODS.md) covers blocked trials, setting strata aside, the methods and their limits.

## What's proved
The proofs are about counts, lists and decisions. **No ratio or interval is proved to be right.** Three
limits apply to all of the rules below.
- They're about calls that return. That no call panics is only tested.
- Where a rule says "found", the decision is proved, and the arithmetic that finds it is only tested.
- That arithmetic includes the margin, so that it takes in a decimal's rounding is only tested.

**For the totals**
- **Counts.** An added record raises the counts of its group, and of its stratum in that group, by
  one. A merge raises every count by exactly the other totals' count. No other count changes, and
  nor does the plan. A valid record or merge is always accepted, up to the limit, and a refused one
  changes nothing.
- **Saving.** If totals are turned into their saved form and it's accepted back, they have the same
  plan and counts. That it's accepted, that the other sums survive, and the step between that form
  and JSON or bytes are only tested.

**For both comparisons**
- **The warning.** Every result and every failure has the warning that `split_warning` gives for the
  whole experiment, whatever is set aside. There's one just when the overall p-value or some stratum's
  is found to be under the false alarm rate. With two or more strata, it lists just those that are. It
  has every group's exact count, overall and in each listed stratum, and a `p_value` under the rate.
  The number of strata, the expected counts, the text and that `p_value` is the least are only tested.
- **The caution** only names the compared groups, each once, with the baseline first. It always names
  a group whose variance is found to be 0 or all within the margin, with the correction or without. By
  blocks, it names both if that's so of their differences. Its other rules, its text and that other
  results get no caution are only tested.
- **The correction** that's reported is the same for every pair of groups, given the same totals, kind
  of comparison and list to set aside. That it's the one applied to each group is only tested. If it
  was skipped, the ratios and the absolute difference are the uncorrected ones.
- **Refusals.** A refusal for an unknown group, the same group twice, too few participants or too few
  blocks is always true. Those for zero denominators and for results that are too large are only tested.
- **Setting strata aside.** If two totals differ only in their sums for those strata, and both can be
  compared, they get the same ratios, differences, intervals and correction. That a record only goes
  into its own stratum's sums is only tested, and so is that the answer is the one that the other
  records would give. The compiler enforces that a comparison never changes the totals.
- **The list that was set aside** has just the named strata, once each, in order of name and with their
  exact counts. Its text is only tested. A name that has nobody is always refused, giving the earliest,
  unless a group is unknown or compared with itself. The rules on the caution, the correction, too few
  participants, pooling and blocks are then about the other strata.

**For `compare`**
- **Pooling** leaves at least two of every group in each stratum. Those strata and any that were set
  aside add up to each group's whole count, which the result gives under the group's name. Which strata
  are pooled is only tested, and so is that the estimates use each of them once.
- **The correction is skipped** if, after pooling, the earlier measurement isn't found to vary within
  any group's stratum, or if one pair is found to have all the variation. Otherwise it's applied.

**For `compare_by_blocks`**
- **Blocks.** Each stratum is one block, with its exact counts. `used` is the number in which both
  groups are found to be present, and there's a result only if it's two or more. `left_out` has just the
  other blocks that have participants of either group, in order of name and with their exact counts.
  That the estimates come from the used blocks alone is only tested.
- **Nobody is lost.** A block that's set aside is neither used nor left out. The three kinds add up to
  each group's whole count, which the result gives under the group's name.
- **The correction is skipped** as not varying if no block is found to hold two different earlier
  measurements. It's skipped for too little data just when some block is found to, and fewer than three
  are complete. The skip when E is 0, and that it's applied otherwise, are only tested.

## What's only tested
All of the arithmetic is, along with the parts named above.
- Results match a plain version that keeps the records, including both ends of each interval, at
  several confidences and with a third group. They also match a published t-test and examples
  worked by hand.
- What's refused, pooled and corrected matches the rules above, worked out from the records of a
  thousand untidy experiments. The warning matches a plain sum of chances for two to five groups,
  and a sound split raises no more false alarms than the chosen rate. Drawn splits of up to 40
  groups get a warning whenever chi-squared puts them under one in a billion.
- With several strata, the warning matches a check of each by itself, and false alarms still keep to
  the rate. A drawn stratum that chi-squared puts under one in a billion gets a warning.
- The caution matches the plain version's, and names a group that's built to have no noise in any of
  six ways. For six rare or skewed outcomes at three uneven splits, no more than 7 results in 100 miss
  with no caution.
- Results are the same to the last bit however the records are ordered, merged and saved. They're
  finite and in order at any confidence, and for data at the ends of a float's range.
- 95% intervals hold the truth 93% to 97% of the time in four simulated experiments with friendly
  data and 12 to 400 participants, and in four with rare orders or uneven plots. The tests also
  measure the rates in METHODS.md, apart from those that it says were measured once.
- `compare`'s 95% relative interval holds the truth 92.5% to 97% of the time in 28 simulated experiments
  with normal data, 8 to 16 participants and effects of up to 900%, with the correction and without.
  It agrees with the absolute one on whether there's a difference.
- With no correction, adding records of 0/0 changes no caution in hundreds of drawn experiments, by
  blocks or in one stratum.
- Writing whole numbers as decimals changes no skip of the correction in hundreds of untidy experiments,
  and clears no caution on a group that's built to have no noise, in either comparison.
- By blocks, results match Student's sleep data, worked examples, and a plain version on hundreds of
  untidy trials. They're the same to the last bit however the records are ordered, merged and saved,
  and they're finite and in order. Adding one amount to every group's ratio in a block moves neither
  the absolute difference nor its interval, to the last bit, even if it's 2^900.
- By blocks, 95% absolute intervals hold the truth 93% to 97% of the time in simulated field trials of 3
  to 12 blocks. For five rare or skewed outcomes and four that unequal numbers bias, at three splits
  each, no more than 7 results in 100 miss with no caution.
- With strata set aside, both comparisons of 400 untidy experiments match adding the other records
  again, to the last bit, however the records are merged and the names are ordered or repeated. Putting
  the ends of a float's range in those strata changes nothing.

Indexes, overflow and the range of `confidence` and `false_alarm_rate` are checked at run time, and
saved totals are checked as they're read.
