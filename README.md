# uplift
uplift is a Stet package that compares averages and ratios, such as purchases per visit, between the
groups of an experiment. You give it one record for each participant, and it tells you how far two
groups differ, with confidence intervals. It keeps small totals that merge exactly, and it uses a
measurement from before the trial to cut the noise.

## Comparing two groups
In your own project, run `stet add PATH local/uplift`, where PATH is this folder. Then save this as
src/main.stet, and run it with `stet run src/main.stet`.

```stet
import local/uplift { PlannedGroup, Record, Totals }

fn main() {
  var totals = Totals.new([PlannedGroup { name: "usual" }, PlannedGroup { name: "new" }])

  // Each plot's fertilizer, its tonnes and hectares, and last year's tonnes per hectare.
  plots = [
    ("usual", 8.2, 2.0, 4.0), ("usual", 5.1, 1.0, 5.2), ("usual", 13.8, 3.0, 4.5),
    ("usual", 7.0, 2.0, 3.6), ("new", 9.6, 2.0, 4.3), ("new", 5.5, 1.0, 5.0),
    ("new", 12.6, 3.0, 3.7), ("new", 10.4, 2.0, 4.6),
  ]

  for (group, tonnes, hectares, last_year) in plots {
    totals.add(Record { group, numerator: tonnes, denominator: hectares, earlier: last_year })
  }

  // The text begins with any warning and caution. Check those yourself if you use the fields.
  result = totals.compare("usual", "new")
  Console.print("{result}")
}
```
```text
new against usual, with 95% intervals
  usual: 4 participants, ratio 4.2625, corrected 4.294
  new: 4 participants, ratio 4.7625, corrected 4.731
  absolute difference: 0.43696 (-0.15613 to 1.0301)
  relative difference: 10.18% (-3.282% to 27.31%)
  correction: coefficient 0.84049, which removed 74.43% of the variance
```

The new fertilizer seems to add 0.44 tonnes per hectare, or about 10%. Both intervals hold 0, so these
eight plots don't show that it's better. Correcting for last year removed 74% of the variance.

Two things can come before those lines, and you should look into either before you trust the rest.
- A **warning** means that the groups' sizes are too far from the planned split to be put down to chance.
- A **caution** names a group that may show too little noise, so that the intervals may be too narrow.

**The intervals are approximate.** They can hold the truth far less often than they say if a group is
tiny or the outcome is rare or skewed, and the caution doesn't catch every case. Read
[the limits](METHODS.md#limits) before you rely on one.

## Doing more
- If participants come in classes, such as countries, give each record a `stratum`.
- To combine totals that were kept apart, call `merge`. You can save or send them with `json` or `bytes`.
  demo/main.stet merges the totals of two servers.
- If treatments were assigned within blocks or pairs, give the block as the stratum, and call
  `compare_by_blocks` in place of `compare`.
- If a stratum was spoiled, as by a flood, either comparison can `set_aside` that stratum.

[METHODS.md](METHODS.md) has examples of the last two. It also describes every call, the methods, and the
margin within which a decimal's rounding counts as no variation.

## What's proved
The proofs are about counts, lists and decisions, in calls that return. **No ratio or interval is proved
to be right.** Where a rule says "found", the decision is proved, and the arithmetic that finds it is
only tested.

- **Counts are exact.** A record or a merge raises just the counts that it should, by just the right
  amount. A valid one is always accepted, up to 2^53 participants in a group, and a refused one changes
  nothing. Totals that are accepted back from their saved form have the same plan and counts.
- **The warning is never dropped.** Every result and every failure has the whole experiment's warning,
  whatever is set aside. There's one just when the overall p-value or some stratum's is found to be under
  the false alarm rate. With two or more strata, it lists just those that are, with exact counts of
  participants.
- **A group that's found to show no noise is always named in the caution,** whether that's before the
  correction or after it. By blocks, both are named if their differences are found to show none. The
  caution only names the compared groups, once each, with the baseline first.
- **The reported correction is the same for every pair of groups,** given the same kind of comparison and
  the same strata set aside. If it's skipped, the ratios and the absolute difference are the uncorrected ones.
- **The correction is skipped if the earlier measurement isn't found to vary.** `compare` also skips it if
  one pair is found to have all the variation, and otherwise applies it. By blocks, it's skipped for too
  little data just when the measurement is found to vary and fewer than three blocks have every group.
- **Nobody is lost.** Each result gives both groups' whole counts. In `compare`, pooling leaves at least two
  of every group in each stratum, and those strata and any that were set aside add up to the whole count.
  By blocks, so do the used, left-out and set-aside blocks, and the result counts or lists each kind exactly.
- **Strata that are set aside move nothing.** If two totals differ only in those strata, and both can be
  compared, they get the same ratios, differences, intervals and correction. The result lists just the
  named strata, in order and with their exact counts. A name that has nobody is always refused.
- **A refusal is always true** if it's for an unknown group or stratum, the same group twice, too few
  participants or too few blocks.

The compiler also enforces that a comparison never changes the totals.

## What's only tested
Everything else is only tested. That includes all of the arithmetic, the margin, the text of a result,
and that no call panics. It also includes these steps around the proved rules:
- A record goes into its own stratum's sums alone, and the sums survive saving as JSON or bytes.
- The reported coefficient is the one that's applied to each group.
- The right strata are pooled, and the estimates use each stratum, or each used block, just once.
- By blocks, the correction is skipped if the groups' gap in the earlier measurement never changes, and is
  applied if nothing calls for a skip.
- The caution follows its rules for a smaller group and for unequal numbers, and other results get none.
- A refusal for zero denominators, or for a result that's too large, is true.

The tests check the answers in five ways.
- They match published examples, examples worked by hand, and plain versions that keep the records, on
  hundreds of untidy experiments. The warning matches a plain sum of chances.
- They're the same to the last bit however the records are ordered, merged and saved. They're finite and
  in order at any confidence, even for data at the ends of a float's range.
- In simulated experiments with friendly data, 95% intervals hold the truth 92.5% to 97% of the time, apart
  from the limits in METHODS.md. For the rare and skewed outcomes that were tried, at most 7 results in 100
  miss with no caution, again apart from those limits. A sound split keeps to the false alarm rate.
- Records of 0/0 change no caution when there's no correction, by blocks or in one stratum. Writing whole
  numbers as decimals changes no skip of the correction, and clears no caution on a group with no noise.
- Setting strata aside gives the answer that the other records would give by themselves. By blocks, good
  or bad soil moves neither the absolute difference nor its interval.

Indexes, overflow and the range of `confidence` and `false_alarm_rate` are checked at run time, and
saved totals are checked as they're read. To repeat the proofs and the tests, run
`stet prove --thorough` and then `stet test --thorough --scripts`.
