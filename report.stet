// Writes a comparison for people to read.

part of uplift

Comparison is Shown {
  fn text(self) -> Text {
    var lines = List<Text>()
    if @warning is some(warning) { lines.push("WARNING: {warning}") }
    if not @caution.is_empty() { lines.push("CAUTION: {@describe_caution()}") }
    level = printf.format_double(100.0 * @confidence, 'g', 12)
    method = if @blocks is none { "" } else { " by blocks" }
    lines.push("{@other.name} against {@baseline.name}{method}, with {level}% intervals")
    lines.push("  {describe_group(@baseline)}")
    lines.push("  {describe_group(@other)}")
    lines.push("  absolute difference: {describe_absolute(@absolute)}")
    lines.push("  relative difference: {@describe_relative()}")
    lines.push("  correction: {@describe_correction()}")
    if not @pooled_strata.is_empty() { lines.push("  pooled as one: {@pooled_strata.size} strata") }
    if @blocks is some(blocks) {
      lines.push("  blocks used: {blocks.used}")
      if not blocks.left_out.is_empty() {
        lines.push("  left out: {@describe_left_out(blocks.left_out)}")
      }
    }

    if not @set_aside.is_empty() { lines.push("  set aside: {@describe_set_aside()}") }
    lines.join("\n")
  }
}

fn Comparison.describe_caution(self) -> Text {
  names = @caution.map(name => "\"{name}\"").join(" and ")
  if @blocks is some(blocks) and blocks.may_be_biased {
    return "{names} have unequal numbers within blocks, which may bias the difference in their ratios"
  }

  "{names} may show too little noise, so the intervals may be too narrow"
}

fn describe_group(group: GroupResult) -> Text {
  ratios = "ratio {short(group.ratio)}, corrected {short(group.corrected_ratio)}"
  "{group.name}: {group.participants} participants, {ratios}"
}

fn describe_absolute(found: Estimate) -> Text {
  "{short(found.value)} ({short(found.low)} to {short(found.high)})"
}

fn Comparison.describe_relative(self) -> Text {
  found = @relative else return "unknown, since the baseline may be 0"

  // A group of zeros is 100% below any baseline, so the interval is a point however few they are.
  if @other.ratio == 0.0 and found.low == found.high {
    return "{percent(found.value)}, with no interval, since {@other.name} shows no noise"
  }

  "{percent(found.value)} ({percent(found.low)} to {percent(found.high)})"
}

fn Comparison.describe_correction(self) -> Text {
  match @correction {
    :applied(coefficient) => {
      effect = match @noise_removed {
        none => "with no noise to remove"
        some(fraction) if fraction < 0.0 => "which added {percent(-fraction)} to the variance"
        some(fraction) => "which removed {percent(fraction)} of the variance"
      }

      "coefficient {short(coefficient)}, {effect}"
    }
    :skipped_no_variation => match @blocks {
      none => "skipped, since the earlier measurement doesn't vary"
      some(blocks) if blocks.earlier_varies => {
        "skipped, since the groups' gap in the earlier measurement doesn't vary across complete blocks"
      }
      some(_) => "skipped, since the earlier measurement doesn't vary within any block"
    }
    :skipped_too_little_data => match @blocks {
      none => "skipped, since the earlier measurement only varies in one pair"
      some(_) => "skipped, since fewer than three blocks have every planned group"
    }
  }
}

fn Comparison.describe_left_out(self, blocks: [LeftOutBlock]) -> Text {
  first_few(blocks, block => @describe_counts(block.name, block.baseline, block.other))
}

fn Comparison.describe_set_aside(self) -> Text {
  first_few(@set_aside, stratum => @describe_counts(stratum.name, stratum.baseline, stratum.other))
}

fn Comparison.describe_counts(self, stratum: Str, baseline: Int, other: Int) -> Text {
  "\"{stratum}\" ({@baseline.name} has {baseline}; {@other.name} has {other})"
}

const strata_shown = 3

// Describes the first few strata, and says how many more there are.
fn first_few<T: Any>(listed: [T], describe: fn(T) -> Text) -> Text {
  var shown = listed.first_items(strata_shown).map(describe)
  if listed.size > strata_shown { shown.push("and {listed.size - strata_shown} more") }
  shown.join(", ")
}

fn short(number: F64) -> Text { printf.format_double(number, 'g', 5) }

fn percent(fraction: F64) -> Text {
  if (100.0 * fraction).is_finite() { return "{printf.format_double(100.0 * fraction, 'g', 4)}%" }

  // No float holds the percentage, so the exponent is raised in the text.
  text = printf.format_double(fraction, 'g', 4)
  (digits, exponent) = text.cut('+')
  "{digits}+{(exponent?.to_int() else panic("a huge float has an exponent")) + 2}%"
}
