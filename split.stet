// Checks that the groups filled as planned. When they didn't, something usually lost or misfiled
// participants, and it's unlikely to have picked them at random.

part of uplift

pub const default_false_alarm_rate = 0.001

// The groups' sizes are too far from the planned split to be put down to chance.
pub data SplitWarning {
  // A sound split would stray this far with no more than this probability.
  p_value: F64,
  // Every group's overall size, in the plan's order.
  sizes: List<GroupSize>,
  // The strata whose own sizes are implausible, in order of name. A lone stratum is never listed.
  strata: List<StratumSizes>,
}

pub data StratumSizes { name: Text, sizes: List<GroupSize> }

pub data GroupSize { group: Text, participants: Int, expected: F64 }

SplitWarning is Shown {
  fn text(self) -> Text {
    overall = "the groups didn't fill as planned ({describe_sizes(@sizes)})"
    if @strata.is_empty() { return overall }
    var shown = @strata.first_items(strata_shown)
      .map(stratum => { "\"{stratum.name}\" ({describe_sizes(stratum.sizes)})" })

    if @strata.size > strata_shown { shown.push("and {@strata.size - strata_shown} more") }
    "{overall}, with strata that are off: {shown.join(", ")}"
  }
}

const strata_shown = 3

fn describe_sizes(sizes: [GroupSize]) -> Text {
  sizes
    .map(size => "{size.group} has {size.participants}, expected {size.expected.to_fixed(1)}")
    .join("; ")
}

// Returns a warning if the groups' sizes are implausible, overall or in any stratum. One look at a
// sound split gets a warning with a probability of no more than the false alarm rate, however small
// the groups are.
pub fn Totals.split_warning(
  self,
  false_alarm_rate: Probability = default_false_alarm_rate,
) -> SplitWarning? {
  // A warning names every group with its exact count.
  claim if result is some(warning) {
    warning.p_value < false_alarm_rate
      and warning.sizes.size == @plan.size
      and every at, size in warning.sizes {
        size.group == @plan[at].name and size.participants == @groups[at].size
      }
  }

  overall = @groups.map(group => group.size)
  names = @stratum_names().keys().sorted()
  var p_value = @split_p_value(overall), implausible = List<StratumSizes>()

  // The whole experiment gets half of the false alarm rate, and the strata share the other half.
  if names.size >= 2 {
    p_value *= 2.0
    for name in names {
      counts = @groups.map(group => group.count(name))
      if @is_plainly_sound(counts) { continue }
      own_p_value = F64(2 * names.size) * @split_p_value(counts)
      if own_p_value < false_alarm_rate {
        implausible.push(StratumSizes { name, sizes: @group_sizes(counts) })
        p_value = min(p_value, own_p_value)
      }
    }
  }

  if p_value < false_alarm_rate {
    SplitWarning { p_value, sizes: @group_sizes(overall), strata: implausible }
  } else {
    none
  }
}

// Takes a count for each group, in the plan's order, as the functions below do.
fn Totals.group_sizes(self, counts: [Int]) -> List<GroupSize> {
  everybody = counts.sum(count => i128(count))
  all_weight = @plan.sum(group => i128(group.weight))
  List.filled_by(@plan.size, at => GroupSize {
    group: @plan[at].name,
    participants: counts[at],
    expected: F64(everybody) * F64(@plan[at].weight) / F64(all_weight),
  })
}

// A tail is slow to work out near the mean of a huge count, so this spares two groups that are
// within a standard error of it. By Berry and Esseen's bound their tails are over 1/8, which makes
// the p-value of one stratum among several over 1.
fn Totals.is_plainly_sound(self, counts: [Int]) -> Bool {
  [first, second] = @group_sizes(counts) else return false
  variance = first.expected * second.expected / (first.expected + second.expected)
  variance >= 10_000.0 and (F64(first.participants) - first.expected).powi(2) <= variance
}

// Returns a bound on the chance that a sound split would stray as far as these counts.
fn Totals.split_p_value(self, counts: [Int]) -> F64 {
  everybody = counts.sum(count => i128(count))
  all_weight = @plan.sum(group => i128(group.weight))
  var least_tail = 1.0
  for at, planned in @plan {
    least_tail = min(least_tail, smaller_tail(counts[at], everybody, planned.weight, all_weight))
  }

  // Each tail is a chance of a false alarm. With two groups, one's tails are the only ones.
  if @plan.size == 2 { return 2.0 * least_tail }
  F64(2 * @plan.size + 1) * min(least_tail, @joint_tail(counts, everybody, all_weight))
}

// Many groups can each be a little off, in a way that's only implausible when they're taken
// together. So each is tested against just the groups after it, which is sound whatever those
// before it got.
fn Totals.joint_tail(self, counts: [Int], everybody: i128, all_weight: i128) -> F64 {
  var people_left = everybody, weight_left = all_weight, p_values = List<F64>()
  for at, planned in @plan[..@plan.size - 1] {
    size = counts[at]
    p_values.push(min(2.0 * smaller_tail(size, people_left, planned.weight, weight_left), 1.0))
    people_left -= size
    weight_left -= planned.weight
  }

  tails.product_tail(p_values)
}

// Returns the chance of a group being this full or this empty, whichever is less.
fn smaller_tail(size: Int, everybody: i128, weight: u32, all_weight: i128) -> F64 {
  (inside, outside) = (F64(size), F64(everybody - size))
  (own_weight, other_weight) = (F64(weight), F64(all_weight - weight))
  too_full = tails.binomial_tail(inside, outside, own_weight, other_weight)
  too_empty = tails.binomial_tail(outside, inside, other_weight, own_weight)
  min(too_full, too_empty)
}
