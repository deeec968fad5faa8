// Checks that the groups filled as planned. When they didn't, something usually lost or misfiled
// participants, and it's unlikely to have picked them at random.

part of uplift

pub const default_false_alarm_rate = 0.001

// The groups' sizes are too far from the planned split to be put down to chance.
pub data SplitWarning {
  // A sound split would stray this far with no more than this probability.
  p_value: F64,
  // Every group's overall size, in the plan's order.
  sizes: List<GroupSize>,
  // The strata whose own sizes are implausible, in order of name. A lone stratum is never listed.
  strata: List<StratumSizes>,
}

pub data StratumSizes { name: Text, sizes: List<GroupSize> }

pub data GroupSize { group: Text, participants: Int, expected: F64 }

SplitWarning is Shown {
  fn text(self) -> Text {
    overall = "the groups didn't fill as planned ({describe_sizes(@sizes)})"
    if @strata.is_empty() { return overall }
    shown = first_few(@strata, stratum => "\"{stratum.name}\" ({describe_sizes(stratum.sizes)})")
    "{overall}, with strata that are off: {shown}"
  }
}

fn describe_sizes(sizes: [GroupSize]) -> Text {
  sizes
    .map(size => "{size.group} has {size.participants}, expected {size.expected.to_fixed(1)}")
    .join("; ")
}

// Returns a warning if the groups' sizes are implausible, overall or in any stratum. One look at a
// sound split gets a warning with a probability of no more than the false alarm rate, however small
// the groups are.
pub fn Totals.split_warning(
  self,
  false_alarm_rate: Probability = default_false_alarm_rate,
) -> SplitWarning? {
  // A warning names every group with its exact count.
  claim if result is some(warning) {
    warning.p_value < false_alarm_rate
      and warning.sizes.size == @plan.size
      and every at, size in warning.sizes {
        size.group == @plan[at].name and size.participants == @groups[at].size
      }
  }

  // So does each stratum that it lists.
  claim if result is some(warning) {
    every stratum in warning.strata { @is_counted_by(stratum) }
  }

  // There's a warning just when some p-value is under the rate, and it lists just those strata.
  spec all_names = @stratum_names().keys().sorted()
  spec flagged = all_names.filter(name => @stratum_p_value(name, all_names.size) < false_alarm_rate)
  spec alone = @split_p_value(@groups.map(group => group.size))

  claim (result is not none)
    == if all_names.size >= 2 {
      alone * 2.0 < false_alarm_rate or not flagged.is_empty()
    } else {
      alone < false_alarm_rate
    }

  claim if all_names.size >= 2 and result is some(warning) {
    warning.strata.map(stratum => stratum.name) == flagged
  }

  overall = @groups.map(group => group.size)
  names = @stratum_names().keys().sorted()
  var p_value = @split_p_value(overall), implausible = List<StratumSizes>()

  // The whole experiment gets half of the false alarm rate, and the strata share the other half.
  if names.size >= 2 {
    p_value *= 2.0
    for at, name in names {
      invariant (p_value < false_alarm_rate)
        == (alone * 2.0 < false_alarm_rate or not implausible.is_empty())
      invariant every stratum in implausible { @is_counted_by(stratum) }
      invariant implausible.map(stratum => stratum.name)
        == names[..at].filter(done => @stratum_p_value(done, names.size) < false_alarm_rate)

      own_p_value = @stratum_p_value(name, names.size)
      if own_p_value < false_alarm_rate {
        implausible.push(StratumSizes { name, sizes: @group_sizes(@counts_in(name)) })
        p_value = p_value.min_ignoring_nan(own_p_value)
      }
    }
  }

  if p_value < false_alarm_rate {
    SplitWarning { p_value, sizes: @group_sizes(overall), strata: implausible }
  } else {
    none
  }
}

fn Totals.counts_in(self, stratum: Str) -> List<Int> { @groups.map(group => group.count(stratum)) }

// Returns the p-value of one stratum among two or more.
fn Totals.stratum_p_value(self, stratum: Str, strata_count: Size) -> F64 {
  counts = @counts_in(stratum)
  if @is_plainly_sound(counts) { 1.0 } else { F64(2 * strata_count) * @split_p_value(counts) }
}

// Takes a count for each group, in the plan's order, as the functions below do.
fn Totals.group_sizes(self, counts: [Int]) -> List<GroupSize> {
  everybody = counts.sum(count => i128(count))
  all_weight = @plan.sum(group => i128(group.weight))
  List.filled_by(@plan.size, at => GroupSize {
    group: @plan[at].name,
    participants: counts[at],
    expected: F64(everybody) * F64(@plan[at].weight) / F64(all_weight),
  })
}

// A tail is slow to work out near the mean of a huge count, so this spares two groups that are
// within a standard error of it. By Berry and Esseen's bound their tails are over 1/8, which makes
// the p-value of one stratum among several over 1.
fn Totals.is_plainly_sound(self, counts: [Int]) -> Bool {
  [first, second] = @group_sizes(counts) else return false
  variance = first.expected * second.expected / (first.expected + second.expected)
  variance >= 10_000.0 and (F64(first.participants) - first.expected).powi(2) <= variance
}

// Returns a bound on the chance that a sound split would stray as far as these counts.
fn Totals.split_p_value(self, counts: [Int]) -> F64 {
  everybody = counts.sum(count => i128(count))
  all_weight = @plan.sum(group => i128(group.weight))
  var least_tail = 1.0
  for at, planned in @plan {
    least_tail = min(least_tail, smaller_tail(counts[at], everybody, planned.weight, all_weight))
  }

  // Each tail is a chance of a false alarm. With two groups, one's tails are the only ones.
  if @plan.size == 2 { return 2.0 * least_tail }
  F64(2 * @plan.size + 1) * min(least_tail, @joint_tail(counts, everybody, all_weight))
}

// Many groups can each be a little off, in a way that's only implausible when they're taken
// together. So each is tested against just the groups after it, which is sound whatever those
// before it got.
fn Totals.joint_tail(self, counts: [Int], everybody: i128, all_weight: i128) -> F64 {
  var people_left = everybody, weight_left = all_weight, p_values = List<F64>()
  for at, planned in @plan[..@plan.size - 1] {
    size = counts[at]
    p_values.push(min(2.0 * smaller_tail(size, people_left, planned.weight, weight_left), 1.0))
    people_left -= size
    weight_left -= planned.weight
  }

  tails.product_tail(p_values)
}

// Returns the chance of a group being this full or this empty, whichever is less.
fn smaller_tail(size: Int, everybody: i128, weight: u32, all_weight: i128) -> F64 {
  (inside, outside) = (F64(size), F64(everybody - size))
  (own_weight, other_weight) = (F64(weight), F64(all_weight - weight))
  too_full = tails.binomial_tail(inside, outside, own_weight, other_weight)
  too_empty = tails.binomial_tail(outside, inside, other_weight, own_weight)
  min(too_full, too_empty)
}

// The claims above are written in these terms.

spec fn Totals.is_counted_by(self, stratum: StratumSizes) -> Bool {
  stratum.sizes.size == @plan.size and every at, size in stratum.sizes {
    size.group == @plan[at].name and size.participants == @groups[at].count(stratum.name)
  }
}
