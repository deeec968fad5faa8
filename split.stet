// Checks that the groups filled as planned. When they didn't, something usually lost or misfiled
// participants, and it's unlikely to have picked them at random.

part of uplift

pub const default_false_alarm_rate = 0.001

// The groups' sizes are too far from the planned split to be put down to chance.
pub data SplitWarning {
  // A sound split would stray this far with no more than this probability.
  p_value: F64,
  // Every group, in the plan's order.
  sizes: List<GroupSize>,
}

pub data GroupSize { group: Text, participants: Int, expected: F64 }

SplitWarning is Shown {
  fn text(self) -> Text {
    sizes = @sizes.map(
      size => "{size.group} has {size.participants}, expected {size.expected.to_fixed(1)}"
    )
    "the groups didn't fill as planned ({sizes.join("; ")})"
  }
}

// Returns a warning if the groups' sizes are implausible. One look at a sound split gets a warning
// with a probability of no more than the false alarm rate, however small the groups are.
pub fn Totals.split_warning(
  self,
  false_alarm_rate: Probability = default_false_alarm_rate,
) -> SplitWarning? {
  // A warning names every group with its exact count.
  claim if result is some(warning) {
    warning.p_value < false_alarm_rate
      and warning.sizes.size == @plan.size
      and every at, size in warning.sizes {
        size.group == @plan[at].name and size.participants == @groups[at].size
      }
  }

  everybody = @groups.sum(group => i128(group.size))
  all_weight = @plan.sum(group => i128(group.weight))
  var sizes = List<GroupSize>(), least_tail = 1.0
  for at, planned in @plan {
    size = @groups[at].size
    least_tail = min(least_tail, smaller_tail(size, everybody, planned.weight, all_weight))
    expected = F64(everybody) * F64(planned.weight) / F64(all_weight)
    sizes.push(GroupSize { group: planned.name, participants: size, expected })
  }

  // Each tail is a chance of a false alarm. With two groups, one's tails are the only ones.
  p_value = if @plan.size == 2 {
    2.0 * least_tail
  } else {
    F64(2 * @plan.size + 1) * min(least_tail, @joint_tail(everybody, all_weight))
  }

  if p_value < false_alarm_rate { SplitWarning { p_value, sizes } } else { none }
}

// Many groups can each be a little off, in a way that's only implausible when they're taken
// together. So each is tested against just the groups after it, which is sound whatever those
// before it got.
fn Totals.joint_tail(self, everybody: i128, all_weight: i128) -> F64 {
  var people_left = everybody, weight_left = all_weight, p_values = List<F64>()
  for at, planned in @plan[..@plan.size - 1] {
    size = @groups[at].size
    p_values.push(min(2.0 * smaller_tail(size, people_left, planned.weight, weight_left), 1.0))
    people_left -= size
    weight_left -= planned.weight
  }

  tails.product_tail(p_values)
}

// Returns the chance of a group being this full or this empty, whichever is less.
fn smaller_tail(size: Int, everybody: i128, weight: u32, all_weight: i128) -> F64 {
  (inside, outside) = (F64(size), F64(everybody - size))
  (own_weight, other_weight) = (F64(weight), F64(all_weight - weight))
  too_full = tails.binomial_tail(inside, outside, own_weight, other_weight)
  too_empty = tails.binomial_tail(outside, inside, other_weight, own_weight)
  min(too_full, too_empty)
}
