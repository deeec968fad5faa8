// Compares two groups by blocks, and judges the noise from how the blocks' differences vary.
// comparing.stet has what this shares with the other comparison.

part of uplift

// Says how the other group differs from the baseline, with each stratum as a block. It uses the
// blocks where both groups' denominators add up to more than 0, and counts each of them equally.
//
// The blocks in `set_aside` have no part in the answer. They still count toward each group's
// `participants`, and their split is still checked.
pub fn Totals.compare_by_blocks(
  self,
  baseline: Str,
  other: Str,
  confidence: Probability = 0.95,
  false_alarm_rate: Probability = default_false_alarm_rate,
  set_aside: [Text] = [],
) -> Comparison fails CompareError {
  spec rest = @rest(set_aside)

  // What's claimed of both comparisons is spelled out in comparing.stet.
  claim if succeeds {
    @is_answered_by(result, baseline, other, false_alarm_rate, set_aside)
  }

  claim if succeeds { @is_read_off(result, :by_blocks, confidence, set_aside) }
  claim if succeeds { @is_cautioned_in(result, :by_blocks, set_aside) }
  claim if fails error {
    @is_refused_by(error, :by_blocks, baseline, other, false_alarm_rate, set_aside)
  }

  claim if succeeds { result.pooled_strata.is_empty() }

  // It gives the number of blocks that have both groups, and lists those that it left out.
  claim if succeeds {
    @position(baseline) is some(first)
      and @position(other) is some(second)
      and result.blocks is some(found)
      and is_account_of(found, rest.blocks(), first, second)
  }

  // Those in the used blocks and those in the two lists add up to each group's whole count.
  claim if succeeds {
    @position(baseline) is some(first)
      and @position(other) is some(second)
      and result.blocks is some(found)
      and in_use(rest.blocks(), first, first, second)
          + found.left_out.sum(block => block.baseline)
          + result.set_aside.sum(stratum => stratum.baseline)
        == result.baseline.participants
      and in_use(rest.blocks(), second, first, second)
          + found.left_out.sum(block => block.other)
          + result.set_aside.sum(stratum => stratum.other)
        == result.other.participants
  }

  // No block that was set aside is used, or is listed as left out.
  claim if succeeds {
    every block in rest.blocks() { not set_aside.has(block.name) }
  }

  // The correction goes by the blocks alone, and not by which groups are compared.
  claim if succeeds { calls_for(rest.blocks(), result.correction) }

  @compare_with(:by_blocks, baseline, other, confidence, false_alarm_rate, set_aside)
}

fn Totals.findings_by_blocks(self, baseline: Size, other: Size) -> Findings fails Obstacle {
  require baseline < @groups.size and other < @groups.size

  claim if fails reason {
    reason is :too_large or (reason is :too_few_blocks and @has_too_few_blocks(baseline, other))
  }

  claim if succeeds {
    result.blocks is some(found) and is_account_of(found, @blocks(), baseline, other)
  }

  claim if succeeds {
    result.blocks is some(found)
      and in_use(@blocks(), baseline, baseline, other) + found.left_out.sum(block => block.baseline)
        == @groups[baseline].size
      and in_use(@blocks(), other, baseline, other) + found.left_out.sum(block => block.other)
        == @groups[other].size
  }

  // The estimates come from the fits to the used blocks.
  claim if succeeds {
    fit_blocks(@blocks(), with_both(@blocks(), baseline, other), baseline, other) returns fitted
      and identical(result.plain, fitted.plain)
      and identical(result.corrected, fitted.corrected)
  }

  claim if succeeds { calls_for(@blocks(), result.correction) }
  claim if succeeds {
    every side: Side {
      result.too_quiet().has(side) or not @shows_no_noise(:by_blocks, baseline, other, side)
    }
  }

  blocks = @blocks()
  used = with_both(blocks, baseline, other)
  if used.size < 2 { fail :too_few_blocks }

  prove every side: Side {
    shows_no_noise_by_blocks(blocks, used, baseline, other, side)
      or not @shows_no_noise(:by_blocks, baseline, other, side)
  }

  found = fit_blocks(blocks, used, baseline, other)
  biases = used.map(block => block.size_bias(baseline, other))
  may_be_biased = size_bias.is_harmful(biases, found.reported().variance)
  Findings {
    ..found,
    blocks: Blocks {
      used: used.size,
      left_out: left_out(blocks, baseline, other),
      earlier_varies: blocks.any(block => block.earlier_varies),
      may_be_biased,
    },
  }
}

// The slope comes from all of the blocks, so it's the same whichever groups are compared.
fn fit_blocks(blocks: [Block], used: [Block], baseline: Size, other: Size) -> Findings
    fails Obstacle {
  claim if succeeds { calls_for(blocks, result.correction) }
  claim if succeeds {
    every side: Side {
      result.too_quiet().has(side)
        or not shows_no_noise_by_blocks(blocks, used, baseline, other, side)
    }
  }

  (line, correction) = correction_of(block_slope.of_blocks(blocks))
  Findings {
    plain: PairedFit(used, baseline, other, none).contrast(),
    corrected: if line is none { none } else { PairedFit(used, baseline, other, line).contrast() },
    correction,
  }
}

// They're in order of name, so that no rounding depends on the order of the records.
fn Totals.blocks(self) -> List<Block> {
  claim result.map(block => block.name) == @stratum_names().keys().sorted()
  claim every block in result {
    any group in @groups { group.strata.has(block.name) }
  }

  // They have each group's exact count, in each stratum and overall.
  claim every block in result {
    every at, group in @groups { block.count(at) == group.count(block.name) }
  }

  claim every at, group in @groups { result.sum(block => block.count(at)) == group.size }

  names = @stratum_names()
  sorted = names.keys().sorted()
  found = sorted.map(name => Block(name, @cells_in(name)))
  prove every at, group in @groups { found.sum(block => block.count(at)) == group.size } by {
    counted_in_order(group, names)
    prove every i, name in sorted { found[i].count(at) == group.count(name) }
  }

  found
}

// Counting a group's strata in order of name finds everybody.
proof fn counted_in_order(group: Group, names: Set<Text>) {
  require every name, _ in group.strata { names.has(name) }

  claim names.keys().sorted().sum(name => group.count(name)) == group.size

  counted_by_name(group, names.keys())
  permutation_sum(names.keys().sorted(), names.keys(), name => group.count(name))
}

fn with_both(blocks: [Block], baseline: Size, other: Size) -> List<Block> {
  claim result.size == blocks.count(block => is_used(block, baseline, other))

  blocks.filter(block => block.has(baseline) and block.has(other))
}

fn left_out(blocks: [Block], baseline: Size, other: Size) -> List<LeftOutBlock> {
  claim lists_unused(result, blocks, baseline, other)
  claim result.sum(block => block.baseline) + in_use(blocks, baseline, baseline, other)
    == blocks.sum(block => block.count(baseline))
  claim result.sum(block => block.other) + in_use(blocks, other, baseline, other)
    == blocks.sum(block => block.count(other))

  blocks
    .filter(
      block => not (block.has(baseline) and block.has(other))
        and (block.counts[baseline] > 0 or block.counts[other] > 0)
    )
    .map(block => LeftOutBlock {
      name: block.name,
      baseline: block.counts[baseline],
      other: block.counts[other],
    })
}

// The claims above are written in these terms.

spec fn is_used(block: Block, baseline: Int, other: Int) -> Bool {
  block.observations.get(baseline) is some(some(_))
    and block.observations.get(other) is some(some(_))
}

// Returns the number of a group's participants in the used blocks.
spec fn in_use(blocks: [Block], group: Int, baseline: Int, other: Int) -> Int {
  blocks.filter(block => is_used(block, baseline, other)).sum(block => block.count(group))
}

spec fn is_account_of(found: Blocks, blocks: [Block], baseline: Int, other: Int) -> Bool {
  found.used == blocks.count(block => is_used(block, baseline, other))
    and found.used >= 2
    and lists_unused(found.left_out, blocks, baseline, other)
}

// The list is of just the unused blocks that have either group, in order, with their counts.
spec fn lists_unused(listed: [LeftOutBlock], blocks: [Block], baseline: Int, other: Int) -> Bool {
  unused = blocks.filter(
    block => not is_used(block, baseline, other) and block.count(baseline) + block.count(other) > 0
  )
  listed.size == unused.size and every at, block in unused {
    listed[at].name == block.name
      and listed[at].baseline == block.count(baseline)
      and listed[at].other == block.count(other)
  }
}

// The correction is skipped if no block's earlier measurements vary, or else with under three
// complete blocks.
spec fn calls_for(blocks: [Block], correction: Correction) -> Bool {
  opaque

  varies = blocks.any(block => block.earlier_varies)
  correction_of(block_slope.of_blocks(blocks)) returns chosen
    and identical(correction, chosen.1)
    and (varies or correction is :skipped_no_variation)
    and (correction is :skipped_too_little_data)
      == (varies and blocks.count(block => block.is_complete()) < 3)
}

// The group's ratios have no scatter beyond the margin, or the differences have none, with the
// correction or without it.
spec fn shows_no_noise_by_blocks(
  blocks: [Block],
  used: [Block],
  baseline: Size,
  other: Size,
  side: Side,
) -> Bool {
  opaque

  PairedFit(used, baseline, other, none).shows_no_noise(side)
    or (block_slope.of_blocks(blocks) is :found(line)
      and PairedFit(used, baseline, other, line).shows_no_noise(side))
}

spec fn Totals.has_too_few_blocks(self, baseline: Int, other: Int) -> Bool {
  @blocks().count(block => is_used(block, baseline, other)) < 2
}
