# Methods and limits
[README.md](README.md) has the first example. This page shows [a blocked trial](#a-blocked-trial) and
[setting strata aside](#setting-strata-aside), and lists [the calls](#the-calls). It then gives
[the method of `compare`](#the-method-of-compare), [the method by blocks](#the-method-by-blocks),
[the margin for rounding](#the-margin-for-rounding) and [the limits](#limits).

## A blocked trial
Where each block has one plot of each fertilizer, give the block as the stratum and compare by blocks.

```stet
import local/uplift { PlannedGroup, Record, Totals }

fn main() {
  var totals = Totals.new([PlannedGroup { name: "usual" }, PlannedGroup { name: "new" }])

  // Each plot's block, its fertilizer and its tonnes per hectare. One plot in "wood" was flooded.
  plots = [
    ("hill", "usual", 6.0), ("hill", "new", 7.0), ("lane", "usual", 8.0), ("lane", "new", 8.5),
    ("mill", "usual", 10.0), ("mill", "new", 11.0), ("pond", "usual", 7.0), ("pond", "new", 7.5),
    ("wood", "usual", 9.0),
  ]

  for (block, group, harvest) in plots {
    totals.add(Record { group, stratum: block, numerator: harvest })
  }

  Console.print("{totals.compare_by_blocks("usual", "new")}")
}
```
```text
new against usual by blocks, with 95% intervals
  usual: 5 participants, ratio 7.75, corrected 7.75
  new: 4 participants, ratio 8.5, corrected 8.5
  absolute difference: 0.75 (0.29065 to 1.2093)
  relative difference: 9.677% (3.826% to 17.44%)
  correction: skipped, since the earlier measurement doesn't vary within any block
  blocks used: 4
  left out: "wood" (usual has 1; new has 0)
```
`compare` would pool these blocks, so that the soil passed for noise, and give 0.5 (-2.2649 to 3.2649).

**Plots that are lost because of the treatment bias the answer.** If the new fertilizer killed the
plot in "wood", leaving that block out hides its worst result. Look at why each block was left out,
and record a crop that failed as a harvest of 0 on its real area.

**Choose the comparison by the trial's design, before you see the results.**
- Use `compare_by_blocks` if treatments were assigned within blocks or pairs that have one or a few
  participants of each group: plots in a field, twins, or one patient on two drugs. Every block counts
  equally, whatever its size, and the noise is judged from how the blocks' differences vary.
- Use `compare` if there are no strata, or if they're large classes such as countries. A stratum counts
  by its size, and the noise is judged from the participants, so a few strata are enough. It's also the
  one for ratios such as purchases per visit with an uneven split.

## Setting strata aside
If a block floods, or one country's checkout is down for a week, either comparison can do without it.
The totals don't change, so the next comparison, merge or save has everybody.

```stet
import local/uplift { PlannedGroup, Record, Totals }

fn main() {
  var totals = Totals.new([PlannedGroup { name: "usual" }, PlannedGroup { name: "new" }])

  // The river flooded both plots in "weir".
  plots = [
    ("hill", "usual", 6.0), ("hill", "new", 7.0), ("lane", "usual", 8.0), ("lane", "new", 8.5),
    ("mill", "usual", 10.0), ("mill", "new", 11.0), ("pond", "usual", 7.0), ("pond", "new", 7.5),
    ("weir", "usual", 3.0), ("weir", "new", 0.5),
  ]

  for (block, group, harvest) in plots {
    totals.add(Record { group, stratum: block, numerator: harvest })
  }

  Console.print("{totals.compare_by_blocks("usual", "new", set_aside: ["weir"])}")
}
```
```text
new against usual by blocks, with 95% intervals
  usual: 5 participants, ratio 7.75, corrected 7.75
  new: 5 participants, ratio 8.5, corrected 8.5
  absolute difference: 0.75 (0.29065 to 1.2093)
  relative difference: 9.677% (3.826% to 17.44%)
  correction: skipped, since the earlier measurement doesn't vary within any block
  blocks used: 4
  set aside: "weir" (usual has 1; new has 1)
```
**The answer is then about the other strata alone, and the reason has to be one that the treatment
can't have caused.** A fertilizer can't flood a field, but a new page can break a checkout, and
setting that country aside would hide the harm. Nor is a result that looks odd a reason.

- The ratios, differences, intervals, pooling, correction and caution are exactly those that the other
  strata's records would give by themselves. So is the reason for failing, if those are too few.
- Each group's `participants` is still its whole count. The result's `set_aside` lists the strata in
  order of name, with both compared groups' counts, even if those are 0. Its text shows the first three.
  By blocks, they aren't listed again as `left_out`.
- The split is still checked over the whole experiment, so setting a stratum aside never clears a warning.
  Nor does it start one, even if the other strata would get one by themselves.
- Names are matched exactly, and "" can be one. Their order and any repeats don't matter. If nobody of
  any group is in a named stratum, the comparison fails with `unknown_stratum`, giving the earliest such
  name. An unknown group, or one that's compared with itself, is reported first.

## The calls
| Call | What it does |
|-|-|
| `Totals.new(plan)` | Starts with the planned groups. Each has a `weight`, so 9 and 1 plan for 90% and 10%. |
| `add(record)` | Adds a participant. Only `group` and `numerator` are required. `stratum` and `earlier` have to be things that the trial can't have affected. It refuses an unknown group, a NaN, an infinity or a negative denominator. |
| `merge(other)` | Adds other totals with the same plan. To send or save totals, use `json` or `bytes`. |
| `compare(baseline, other)` | Compares any two groups. It also takes a `confidence` (0.95) and a `false_alarm_rate` (0.001), which have to be between 0 and 1, and a list of strata to `set_aside` (none). |
| `compare_by_blocks(baseline, other)` | Takes and returns the same, with each stratum as a block. It pools nothing. |
| `split_warning()` | Checks just the split, overall and in each stratum. A warning has the overall `sizes`, and lists the `strata` that are off, in order of name. Its text shows the first three. |
| `participants(group)`, `participants_in(group, stratum)` | Return exact counts. A group can have up to 2^53. |

A comparison has each group's ratio, the `absolute` and `relative` differences with their intervals,
the `correction` that was used, the fraction of the variance that it removed (`noise_removed`), the
`uncorrected` difference, the `caution` and the `warning`. `relative` is none if the baseline can't be
told from 0.

`compare` fails unless every planned group has two participants with denominators above 0, or if an
answer is too large for a float. Its failure carries the warning too.

By blocks, a comparison also has `blocks`, with the number `used`, and those `left_out` that have
participants of either compared group, in order of name and with both counts. Each group's
`participants` is still its whole count. It fails with `too_few_blocks` if fewer than two can be used,
and other groups' sizes don't matter.

## The method of `compare`
- **Ratios.** A group's ratio is its total numerator over its total denominator. Its variance is
  taken between participants, by the delta method, so one person's visits needn't be independent.
  Where denominators are uneven, the variance and its degrees of freedom go by the group's effective
  size (Kish's), so shoppers with no orders don't make an order's value look better known.
- **Strata.** Every group is weighted to the mix of strata in the whole experiment. If a stratum has
  fewer than two of some group, all strata up to twice its size are treated as one, along with the
  next smallest if that's still too few. The result lists them in `pooled_strata`.
- **The correction** is CUPED, with one least-squares slope fitted within all groups and strata. A
  participant with no earlier measurement counts as average for their stratum. It's skipped if the
  measurement doesn't vary within any group's stratum, or only does in one that has two participants.
- **Intervals** use Student's t with Satterthwaite's degrees of freedom, and allow for the error in
  the slope. The relative one is Fieller's, which holds a fraction f if the difference less f times the
  baseline's size can't be told from 0. Each f is tested on its own degrees of freedom, since the
  baseline's noise matters less for a large fall, and more for a large rise. It's only given if the
  baseline can be told from 0 on both its own degrees of freedom and the difference's. So a pair has to
  be 12.7 standard errors from 0, however large the other group is.
- **The caution** names the compared groups that may show too little noise, baseline first. Say that
  their ratios have variances V and W, and that they have n and m participants. It names each group
  that shows no noise, and the smaller group if V·n/m + W·m/n is more than 2(V + W). That's tried
  without the correction, and again with it, leaving out the error in the slope. It changes no number.
  Participants with 0 over 0 don't count toward n or m, though they count everywhere else.
- **The split** gets an exact binomial test for each group. Three or more groups are also tested
  together, by Fisher's method, and the tests share the false alarm rate by Bonferroni's correction.
  With participants in K strata, two or more, each is tested too, before any pooling. The overall
  p-value is then multiplied by 2 and each stratum's by 2K, and a warning's `p_value` is the least.

## The method by blocks
- **Blocks.** A group is present in a block if its denominators there add up to more than 0, and its
  ratio there is its total numerator over that total. The K blocks where both compared groups are
  present are used, and a group's ratio is the mean of its K ratios.
- **The correction.** A group's excess in a block is its mean earlier measurement less the block's, and
  a missing one counts as average for the block. A block is complete if every planned group is present.
  The one coefficient is the least-squares slope of ratio on excess over the complete blocks, with an
  effect for each block and each group. Each ratio is lowered by the coefficient times its excess.
- **It's skipped** as not varying if no block holds two different earlier measurements. Otherwise it's
  skipped for too little data with under three complete blocks, and as not varying if E, below, is 0.
- **Intervals.** With no correction, the absolute one is the paired t interval on the K differences.
  With it, let E be twice the sum of squares of the excesses that the effects leave. For the groups'
  differences in excess, let z be their mean over the K blocks, and S their sum of squares about their
  own mean over the complete ones. There are K − 1 − S/E degrees of freedom, s² is the corrected
  differences' sum of squares over those, and the variance is s²(1/K + z²/E). For two groups, that's
  the analysis of covariance. The relative interval is Fieller's, on the same degrees of freedom,
  allowing for the groups' covariance across blocks and for the coefficient's variance, s²/E.
- **The caution** follows `compare`'s rule, with V and W from each group's K ratios, and n and m counted
  in those blocks. It also names both groups if their differences show no noise, with the correction or
  without.
- **Unequal numbers** in a block bias its difference, if participants with large denominators have
  different ratios from the rest. That bias is estimated in each block, from the larger group. If its
  mean is over 0.3 standard errors of the difference, and a t test at 99% tells it from 0, then
  `blocks.may_be_biased` is set and the caution names both groups. That changes no number, and never
  happens with plain averages, or with equal numbers in every block. Participants with 0 over 0 don't
  count toward these numbers either.
- **The split** is checked just as for `compare`.

## The margin for rounding
A float can't hold most decimals, so to it 6.5 − 6.1 and 8.2 − 7.8 differ. In deciding whether to skip
the correction, and whether there's no noise, both comparisons count **variation under about one part
in 10^14 of the numbers that it comes from** as none. Nothing can tell rounding from real variation
that's as slight, so that's treated alike. If yours is, subtract a constant before you make the floats.
The margin changes no estimate or interval, except by skipping the correction.

It goes by the numbers that you pass in. If you work one out as a small difference of far larger floats,
its rounding can be past the margin, so round it first.

## Limits
The intervals are approximate. They take each group's noise from its own participants, and its mean
to be roughly normal. When that fails they're too narrow, which is what the caution is for. **It's
a rule of thumb, which can mark a sound result and overlook a poor one.**

Every rate here is for 95% intervals. The tests repeat each one, unless it's marked "measured once".

### Rare or skewed outcomes
Intervals are too narrow when a few participants make up most of a group's noise.

The table is of `compare`'s 95% absolute intervals, when the true difference is 0. Each rate is out of all
results. A relative interval, if there is one, holds 0 just when the absolute one does.

| Data | Group sizes | Holds the truth | Has a caution | Misses with no caution |
|-|-|-|-|-|
| 2% of shoppers buy | 1,000 and 1,000 | 95% | 0% | 5% |
| | 1,900 and 100 | **86.5%** | 19.5% | 0.2% |
| | 9,500 and 500 | 93% | 3% | 4% |
| | 28,500 and 1,500 | 94.5% | 0.05% | 5.5% |
| Yield per hectare, with areas that are lognormal with a sigma of 0.3 | 6 and 6 | 95% | 0% | 5% |
| The same with a sigma of 0.8, so the largest of six is about 8 times the smallest | 6 and 6 | 95% | 0% | 5% |
| | 20 and 20 | 94% | 0% | 6% |
| | 100 and 100 | 94.5% | 0% | 5.5% |
| The same, if a large plot's harvest is no noisier than a small one's | 6 and 6 | 98.5% | 0% | 1.5% |
| Spending that's lognormal with a sigma of 1.5 | 380 and 20 | **81%** | 60.5% | under 0.1% |
| The same in one group, and a sigma of 0.5 in the other | 100 and 100 | **87%** | 0% | **13%** |

These are examples, and not the worst cases. Plan for at least 30 buyers in the smaller group, and
split evenly if the outcome is skewed. Unless one group is more than twice the size of the other, only
a group with no noise at all gets the caution. So it overlooks the last row, where the treatment
itself makes the outcome skewed.

A group in which nobody differs seems to have no noise, however small it is. So 38 buyers of 1,900
against 0 of 100 gives an absolute interval that excludes 0, and a relative one that's just the point
-100%, though a group of 100 has no buyers 13% of the time by chance. The text says that there's no
interval then, but `relative` has the point. If nobody differs in either group, both intervals are
points. Such a group always gets the caution. Don't read a point as certainty.

### Very small groups
- With three participants against twenty, on normal data, 92% to 93% of absolute intervals held the
  truth (measured once).
- The noise can come mostly from a group with just two participants in a stratum. With two of each
  group in a noisy stratum, 14% of corrected results missed with no caution. So did 10% for a noisy pair
  against four (both measured once).

### Relative intervals
- A relative interval is only given if the baseline can be told from 0. Where that's a close thing, those
  that are given fall short. For three participants against six, with a baseline of 10, a standard
  deviation of 3 and a rise of 300%, four results in five have one, and 92% of those hold the truth.
- For a baseline of two against twenty, on normal data, **83%** of the relative intervals that were
  given held the truth (measured once).
- In `compare`, a corrected relative interval is about the experiment's own participants. With a very
  good predictor, it missed the wider population's gain in 22% of results (measured once).
- By blocks, with few degrees of freedom, it can be too wide. Three corrected blocks held a gain of 20%
  in 99% of the trials that had one.

### Pooled strata
Pooled strata aren't adjusted for, so look at `pooled_strata`.
- If the small group has nobody from a rare stratum of big spenders, their spending passes for a
  difference between the groups, and only the caution may tell you. With 1 participant in 200 spending
  100 times as much as the rest, 11% missed with no caution at 1,000 against 500 (measured once).
- In ten blocks with two plots for each fertilizer, one lost plot pools them all, which can make the
  interval 25 times as wide. Blocks with one plot for each are always pooled. Compare those by blocks.
- Plots that are recorded as 0/0 keep their stratum from being pooled, so its soil can pass for a
  difference. Leave lost plots out. Where they were lost at random, under 4% of results missed (measured
  once).

### Unequal numbers in blocks
The limits on rare and skewed outcomes apply by blocks too, and an uneven split adds three more.
- If keen visitors buy on more of their visits, and each of 100 blocks has two shoppers in one group
  and one in the other, intervals hold the truth only **42%** of the time. Those results all get the
  caution for unequal numbers, though a smaller bias in fewer blocks can escape it.
- V and W take in the soil. Where that's most of them, the smaller group gets the caution if it's
  outnumbered by more than about 3.7 to 1, and otherwise seldom does, whatever its own noise. So with
  three against one in each of 20 very different blocks, and noise that comes from an event that one
  participant in ten has, **10 results in 100 miss with no caution**. Split each block evenly.
- With very uneven, lognormal denominators, 13% of results missed with no caution for a sigma of 1.5 at
  three against one, and 18% for a sigma of 2 at two against one (measured once).

### What the package can't notice
- Add each participant once. The totals hold no identities, so a repeated record or merge counts twice.
- Saved totals have no checksum. A changed digit that leaves them plausible changes the answer unnoticed.
- Totals that an earlier version saved still open and merge. They don't say who had 0 over 0, so all of
  their participants count toward the caution. That version refuses new totals that have a 0/0 record.
- Each interval is for one look at one pair of groups. If you stop as soon as one looks good, or pick
  the best of many, you'll be wrong more often than the confidence says.
- The planned split has to be the same in every stratum. One that's split another way on purpose
  gets the warning too.
- Small strata that each go wholly to one group get no warning. With 100 different shops of 15 for each
  group, 57% of results missed (measured once). The only sign is that the strata were all pooled.

### Time and memory
Adding a record takes about 0.15 µs. Memory and the time to compare grow with the number of strata
times groups, and not with participants. Two groups in 10,000 strata compare in about 0.5 s, and by
blocks in about 0.3 s. With three or more groups, checking the split does slow down once each stratum
has millions. Setting strata aside takes a copy of the others' totals while it compares.
