// Compares two groups by blocks.

part of uplift

// The blocks that a comparison by blocks was worked out from, and those that it couldn't use.
pub data Blocks {
  // How many blocks have both compared groups present.
  used: Int,
  // The other blocks that have participants of either group, in order of name.
  left_out: List<LeftOutBlock>,
  // Whether any block, used or not, holds two different earlier measurements.
  earlier_varies: Bool,
  // Whether the groups' unequal numbers in the blocks are found to bias the difference between
  // their ratios. If so, the caution names both, and `compare` is the one to use.
  may_be_biased: Bool,
}

// A block, with its number of participants from each compared group.
pub data LeftOutBlock { name: Text, baseline: Int, other: Int }

// Says how the other group differs from the baseline, with each stratum as a block. It uses the
// blocks where both groups' denominators add up to more than 0, and counts each of them equally.
pub fn Totals.compare_by_blocks(
  self,
  baseline: Str,
  other: Str,
  confidence: Probability = 0.95,
  false_alarm_rate: Probability = default_false_alarm_rate,
) -> Comparison fails CompareError {
  split = @split_warning(false_alarm_rate)
  {
    first = @position(baseline) else fail Obstacle.unknown_group(baseline)
    second = @position(other) else fail Obstacle.unknown_group(other)
    if first == second { fail Obstacle.same_group }
    blocks = @blocks()
    used = blocks.filter(block => block.has(first) and block.has(second))
    if used.size < 2 { fail Obstacle.too_few_blocks }
    (line, correction) = correction_of(block_slope.of_blocks(blocks))
    plain = PairedFit(used, first, second, none)
    var quiet = plain.too_quiet()
    before = read_off_blocks(plain, confidence)
    var after = copy before
    if line is not none {
      corrected = PairedFit(used, first, second, line)
      quiet = quiet.together_with(corrected.too_quiet())
      after = read_off_blocks(corrected, confidence)
    }

    may_be_biased =
      size_bias.is_harmful(used.map(block => block.size_bias(first, second)), after.variance)
    if may_be_biased { quiet = Quiet { baseline: true, other: true } }
    Comparison {
      baseline: @group_result(first, before.baseline, after.baseline),
      other: @group_result(second, before.other, after.other),
      confidence,
      absolute: after.absolute,
      relative: after.relative.map(interval => estimate_of(interval)),
      standard_error: float_of(after.variance.sqrt()),
      correction,
      uncorrected: before.absolute,
      noise_removed: fraction_removed(before.variance, after.variance),
      pooled_strata: [],
      caution: names_of(quiet, baseline, other),
      warning: split,
      blocks: Blocks {
        used: used.size,
        left_out: left_out(blocks, first, second),
        earlier_varies: blocks.any(block => block.earlier_varies),
        may_be_biased,
      },
    }
  } catch reason {
    fail CompareError { reason, warning: split }
  }
}

// They're in order of name, so that no rounding depends on the order of the records.
fn Totals.blocks(self) -> List<Block> {
  @stratum_names().keys().sorted().map(name => Block(name, @cells_in(name)))
}

fn left_out(blocks: [Block], baseline: Size, other: Size) -> List<LeftOutBlock> {
  blocks
    .filter(block => not (block.has(baseline) and block.has(other)))
    .map(block => LeftOutBlock {
      name: block.name,
      baseline: block.counts[baseline],
      other: block.counts[other],
    })
    .filter(block => block.baseline > 0 or block.other > 0)
}

fn names_of(quiet: Quiet, baseline: Str, other: Str) -> List<Text> {
  var names = List<Text>()
  if quiet.baseline { names.push(baseline) }
  if quiet.other { names.push(other) }
  names
}

fn read_off_blocks(fitted: PairedFit, confidence: F64) -> Reading fails Obstacle {
  reading_of(
    fitted.mean(fitted.baseline),
    fitted.mean(fitted.other),
    fitted.mean(fitted.difference),
    fitted.critical_value(confidence),
  )
}
