// What a comparison returns, or fails with.

part of uplift

pub data Comparison {
  baseline: GroupResult,
  other: GroupResult,
  // The probability that each interval is meant to hold the truth.
  confidence: F64,
  // The other group's corrected ratio minus the baseline's.
  absolute: Estimate,
  // The absolute difference as a fraction of the baseline's size, so 0.05 is 5% higher. It's none
  // if the baseline can't be told from 0, since the fraction could then be of any size.
  relative: Estimate?,
  // The standard error of the absolute difference.
  standard_error: F64,
  correction: Correction,
  // The absolute difference as it would be without the correction.
  uncorrected: Estimate,
  // The fraction of the absolute difference's variance that the correction removed. It's below 0 if
  // the correction cost more than it gained, and none if there was no noise to remove.
  noise_removed: F64?,
  // The strata that were treated as one, because some had fewer than two of a group.
  pooled_strata: List<Text>,
  // The compared groups that may show too little noise, with the baseline first. If there are any,
  // the intervals may be too narrow. By blocks, it also names both if `blocks.may_be_biased`.
  caution: List<Text>,
  // If there's a warning, don't trust the rest until you know its cause.
  warning: SplitWarning?,
  // It's none unless the comparison is by blocks.
  blocks: Blocks? = none,
  // The strata that were set aside, in order of name. The answer is about the others alone.
  set_aside: List<SetAsideStratum> = [],
}

pub data GroupResult {
  name: Text,
  // The group's whole count, including any who were set aside or left out.
  participants: Int,
  // Total numerator over total denominator, with the strata mixed as in the whole experiment. By
  // blocks, it's the mean of the group's ratios in the used blocks.
  ratio: F64,
  // The ratio that the group would be expected to have, if its earlier measurements were average.
  corrected_ratio: F64,
}

// What was done about the earlier measurement. It's the same for every group. Variation under about
// one part in 10^14 of the measurements counts as none.
pub type Correction =
  // Each group's ratio was lowered by this coefficient times its excess in the earlier measurement.
  | applied(F64)
  // No group has two different earlier measurements in one stratum. By blocks, no block has two,
  // or else the groups' excesses are the same distance apart in every complete block.
  | skipped_no_variation
  // All of the variation is in one pair of participants, whom a line would fit perfectly. By
  // blocks, fewer than three blocks are complete, which is to have every planned group present.
  | skipped_too_little_data

// A best guess, and its confidence interval.
pub data Estimate { value: F64, low: F64, high: F64 }

// The blocks that a comparison by blocks was worked out from, and those that it couldn't use. Any
// that were set aside have no part in this.
pub data Blocks {
  // How many blocks have both compared groups present.
  used: Int,
  // The other blocks that have participants of either group, in order of name.
  left_out: List<LeftOutBlock>,
  // Whether any block, used or not, holds two different earlier measurements.
  earlier_varies: Bool,
  // Whether the groups' unequal numbers in the blocks are found to bias the difference between
  // their ratios. If so, the caution names both, and `compare` is the one to use.
  may_be_biased: Bool,
}

// A block, with its number of participants from each compared group.
pub data LeftOutBlock { name: Text, baseline: Int, other: Int }

// A stratum that was set aside, with its number of participants from each compared group.
pub data SetAsideStratum { name: Text, baseline: Int, other: Int }

// A broken split may be the very reason that a group is empty, so a failure has the warning too.
pub data CompareError { reason: Obstacle, warning: SplitWarning? }

pub type Obstacle =
  | unknown_group(Text)
  | same_group
  | too_few_participants(Text)
  // All of the group's denominators are 0, or all but one.
  | zero_denominator(Text)
  | too_large
  // Fewer than two blocks have both of the groups present.
  | too_few_blocks
  // A stratum that was to be set aside has no participants, so its name is probably mistyped.
  | unknown_stratum(Text)

Obstacle is Shown {
  fn text(self) -> Text {
    match self {
      :unknown_group(name) => "the plan has no group named \"{name}\""
      :same_group => "a group can't be compared with itself"
      :too_few_participants(name) => "the group \"{name}\" has fewer than two participants"
      :zero_denominator(name) => "the group \"{name}\" has fewer than two denominators above 0"
      :too_large => "a result is too large for a float"
      :too_few_blocks => "fewer than two blocks have both groups"
      :unknown_stratum(name) => "the stratum \"{name}\" can't be set aside, since nobody is in it"
    }
  }
}

CompareError is Shown {
  fn text(self) -> Text {
    if @warning is some(warning) { "{@reason}, and {warning}" } else { "{@reason}" }
  }
}
