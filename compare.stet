// Compares two groups.

part of uplift

pub data Comparison {
  baseline: GroupResult,
  other: GroupResult,
  // The probability that each interval is meant to hold the truth.
  confidence: F64,
  // The other group's ratio minus the baseline's.
  absolute: Estimate,
  // The absolute difference as a fraction of the baseline's size, so 0.05 is 5% higher. It's none
  // if the baseline can't be told from 0, since the fraction could then be of any size.
  relative: Estimate?,
  // The standard error of the absolute difference.
  standard_error: F64,
  // The strata that were treated as one, because some had fewer than two of a group.
  pooled_strata: List<Text>,
  // If there's a warning, don't trust the rest until you know its cause.
  warning: SplitWarning?,
}

pub data GroupResult {
  name: Text,
  participants: Int,
  // Total numerator over total denominator, with the strata mixed as in the whole experiment.
  ratio: F64,
}

// A best guess, and its confidence interval.
pub data Estimate { value: F64, low: F64, high: F64 }

// A broken split may be the very reason that a group is empty, so a failure has the warning too.
pub data CompareError { reason: Obstacle, warning: SplitWarning? }

pub type Obstacle =
  | unknown_group(Text)
  | same_group
  | too_few_participants(Text)
  | zero_denominator(Text)
  | too_large

Obstacle is Shown {
  fn text(self) -> Text {
    match self {
      :unknown_group(name) => "the plan has no group named \"{name}\""
      :same_group => "a group can't be compared with itself"
      :too_few_participants(name) => "the group \"{name}\" has fewer than two participants"
      :zero_denominator(name) => "every denominator in the group \"{name}\" is 0"
      :too_large => "a result is too large for a float"
    }
  }
}

CompareError is Shown {
  fn text(self) -> Text {
    if @warning is some(warning) { "{@reason}, and {warning}" } else { "{@reason}" }
  }
}

// Says how the other group differs from the baseline. All of the plan's groups go into the answer,
// so each needs two participants and a denominator above 0.
pub fn Totals.compare(
  self,
  baseline: Str,
  other: Str,
  confidence: Probability = 0.95,
  false_alarm_rate: Probability = default_false_alarm_rate,
) -> Comparison fails CompareError {
  claim if succeeds { identical(result.warning, @split_warning(false_alarm_rate)) }
  claim if fails CompareError { warning, .. } {
    identical(warning, @split_warning(false_alarm_rate))
  }

  claim if succeeds { result.baseline.participants == @participants(baseline) }
  claim if succeeds { result.other.participants == @participants(other) }

  split = @split_warning(false_alarm_rate)
  {
    first = @position(baseline) else fail Obstacle.unknown_group(baseline)
    second = @position(other) else fail Obstacle.unknown_group(other)
    if first == second { fail Obstacle.same_group }
    model = @model()
    difference = model.fit.difference(first, second)
    critical = model.fit.critical_value(first, second, confidence)
    relative = difference.relative_to(model.fit.ratio(first), critical)
    Comparison {
      baseline: @group_result(model, first),
      other: @group_result(model, second),
      confidence,
      absolute: estimate_of(difference.interval(critical)),
      relative: relative.map(interval => estimate_of(interval)),
      standard_error: float_of(difference.variance().sqrt()),
      pooled_strata: model.pooled_names,
      warning: split,
    }
  } catch reason {
    fail CompareError { reason, warning: split }
  }
}

// What all comparisons of the same totals have in common.
type Model { fit: Fit, pooled_names: List<Text> }

fn Totals.model(self) -> Model fails Obstacle {
  if @groups.find_where(group => group.size < strata.min_cell_size) is some(at) {
    fail :too_few_participants(@plan[at].name)
  }

  pooling = strata.pool_thin(@by_stratum())
  var samples = List<Sample>()
  for at, planned in @plan {
    samples.push(sample.of_group(pooling.strata, at) else fail :zero_denominator(planned.name))
  }

  Model { fit: Fit(samples), pooled_names: pooling.pooled_names }
}

fn Totals.by_stratum(self) -> List<Stratum> {
  var names = Set<Text>()
  for group in @groups { names.extend(group.strata.keys()) }
  names.map(name => Stratum {
    name,
    cells: @groups.map(group => group.strata.get(name) else Cell()),
  })
}

fn Totals.group_result(self, model: Model, at: Size) -> GroupResult fails Obstacle {
  ratio = float_of(model.fit.ratio(at).value)
  GroupResult { name: @plan[at].name, participants: @groups[at].size, ratio }
}

fn estimate_of(interval: Interval) -> Estimate fails Obstacle {
  Estimate {
    value: float_of(interval.value),
    low: float_of(interval.low),
    high: float_of(interval.high),
  }
}

fn float_of(number: Wide) -> F64 fails Obstacle { number.to_float() else fail :too_large }
