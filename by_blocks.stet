// Compares two groups by blocks.

part of uplift

// Says how the other group differs from the baseline, with each stratum as a block. It uses the
// blocks where both groups' denominators add up to more than 0, and counts each of them equally.
//
// The blocks in `set_aside` have no part in the answer. They still count toward each group's
// `participants`, and their split is still checked.
pub fn Totals.compare_by_blocks(
  self,
  baseline: Str,
  other: Str,
  confidence: Probability = 0.95,
  false_alarm_rate: Probability = default_false_alarm_rate,
  set_aside: [Text] = [],
) -> Comparison fails CompareError {
  spec rest = @rest(set_aside)

  claim if succeeds { identical(result.warning, @split_warning(false_alarm_rate)) }
  claim if fails CompareError { warning, .. } {
    identical(warning, @split_warning(false_alarm_rate))
  }

  claim if succeeds {
    result.baseline.name == baseline and result.other.name == other
  }

  claim if succeeds { result.baseline.participants == @participants(baseline) }
  claim if succeeds { result.other.participants == @participants(other) }
  claim if succeeds { result.pooled_strata.is_empty() }
  claim if succeeds and result.correction is not :applied(_) {
    identical(result.absolute, result.uncorrected)
      and identical(result.baseline.corrected_ratio, result.baseline.ratio)
      and identical(result.other.corrected_ratio, result.other.ratio)
  }

  // It lists just the strata that were named, each of which has somebody.
  claim if succeeds { @is_listed_in(result, set_aside) }

  // It gives the number of blocks that have both groups, and lists those that it left out.
  claim if succeeds {
    baseline != other
      and @position(baseline) is some(first)
      and @position(other) is some(second)
      and result.blocks is some(found)
      and found.used == rest.blocks().count(block => is_used(block, first, second))
      and found.used >= 2
      and lists_unused(found.left_out, rest.blocks(), first, second)
  }

  // Those in the used blocks and those in the two lists add up to each group's whole count.
  claim if succeeds {
    @position(baseline) is some(first)
      and @position(other) is some(second)
      and result.blocks is some(found)
      and in_use(rest.blocks(), first, first, second)
          + found.left_out.sum(block => block.baseline)
          + result.set_aside.sum(stratum => stratum.baseline)
        == result.baseline.participants
      and in_use(rest.blocks(), second, first, second)
          + found.left_out.sum(block => block.other)
          + result.set_aside.sum(stratum => stratum.other)
        == result.other.participants
  }

  // No block that was set aside is used, or is listed as left out.
  claim if succeeds {
    every block in rest.blocks() { not set_aside.has(block.name) }
  }

  // The estimates are read off the other blocks' fits, and off nothing else.
  claim if succeeds {
    @position(baseline) is some(first)
      and @position(other) is some(second)
      and (set_aside.is_empty() or @without(set_aside) returns _)
      and rest.findings_by_blocks(first, second) returns found
      and found.is_reported_in(result, confidence)
  }

  // The correction goes by the blocks alone, and not by which groups are compared.
  claim if succeeds {
    correction_of(block_slope.of_blocks(rest.blocks())) returns chosen
      and identical(result.correction, chosen.1)
  }

  // It's skipped if no block's earlier measurements vary, or else with under three
  // complete blocks.
  claim if succeeds and not rest.blocks().any(block => block.earlier_varies) {
    result.correction is :skipped_no_variation
  }

  claim if succeeds {
    (result.correction is :skipped_too_little_data)
      == (rest.blocks().any(block => block.earlier_varies)
        and rest.blocks().count(block => block.is_complete()) < 3)
  }

  // A refusal over a name or the number of blocks is true.
  claim if fails CompareError { reason, .. } {
    @is_refused_in_order(reason, baseline, other, set_aside)
      and @bears_out_by_blocks(reason, baseline, other, set_aside)
  }

  claim if succeeds { is_in_order(result.caution, baseline, other) }

  // A compared group is always named if its ratios have no scatter beyond the margin, or if the
  // differences have none, with the correction or without it.
  claim if succeeds and rest.has_no_scatter(baseline, other, :baseline) {
    result.caution.has(baseline)
  }

  claim if succeeds and rest.has_no_scatter(baseline, other, :other) { result.caution.has(other) }

  split = @split_warning(false_alarm_rate)
  {
    first = @position(baseline) else fail Obstacle.unknown_group(baseline)
    second = @position(other) else fail Obstacle.unknown_group(other)
    if first == second { fail Obstacle.same_group }
    listed = @list_set_aside(set_aside, first, second)

    // The totals are only copied if something has to be taken out of them.
    found = if set_aside.is_empty() {
      @findings_by_blocks(first, second)
    } else {
      @without(set_aside).findings_by_blocks(first, second)
    }

    @comparison_of(found, first, second, confidence, split, listed)
  } catch reason {
    fail CompareError { reason, warning: split }
  }
}

fn Totals.findings_by_blocks(self, baseline: Size, other: Size) -> Findings fails Obstacle {
  blocks = @blocks()
  used = with_both(blocks, baseline, other)
  if used.size < 2 { fail :too_few_blocks }

  // The slope comes from all of the blocks, so it's the same whichever groups are compared.
  found = Findings(
    block_slope.of_blocks(blocks),
    line => PairedFit(used, baseline, other, line).contrast(),
  )

  biases = used.map(block => block.size_bias(baseline, other))
  may_be_biased = size_bias.is_harmful(biases, found.reported().variance)
  Findings {
    ..found,
    blocks: Blocks {
      used: used.size,
      left_out: left_out(blocks, baseline, other),
      earlier_varies: blocks.any(block => block.earlier_varies),
      may_be_biased,
    },
  }
}

// They're in order of name, so that no rounding depends on the order of the records.
fn Totals.blocks(self) -> List<Block> {
  claim result.map(block => block.name) == @stratum_names().keys().sorted()

  // They have each group's exact count, in each stratum and overall.
  claim every block in result {
    every at, group in @groups { block.count(at) == group.count(block.name) }
  }

  claim every at, group in @groups { result.sum(block => block.count(at)) == group.size }

  names = @stratum_names()
  sorted = names.keys().sorted()
  found = sorted.map(name => Block(name, @cells_in(name)))
  prove every at, group in @groups { found.sum(block => block.count(at)) == group.size } by {
    counted_in_order(group, names)
    prove every i, name in sorted { found[i].count(at) == group.count(name) }
    prove found.sum(block => block.count(at)) == sorted.sum(name => group.count(name))
  }

  found
}

// Counting a group's strata in order of name finds everybody.
proof fn counted_in_order(group: Group, names: Set<Text>) {
  require every name, _ in group.strata { names.has(name) }

  claim names.keys().sorted().sum(name => group.count(name)) == group.size

  counted_by_name(group, names.keys())
  permutation_sum(names.keys().sorted(), names.keys(), name => group.count(name))
}

fn with_both(blocks: [Block], baseline: Size, other: Size) -> List<Block> {
  claim result.size == blocks.count(block => is_used(block, baseline, other))

  blocks.filter(block => block.has(baseline) and block.has(other))
}

fn left_out(blocks: [Block], baseline: Size, other: Size) -> List<LeftOutBlock> {
  claim lists_unused(result, blocks, baseline, other)
  claim result.sum(block => block.baseline) + in_use(blocks, baseline, baseline, other)
    == blocks.sum(block => block.count(baseline))
  claim result.sum(block => block.other) + in_use(blocks, other, baseline, other)
    == blocks.sum(block => block.count(other))

  blocks
    .filter(
      block => not (block.has(baseline) and block.has(other))
        and (block.counts[baseline] > 0 or block.counts[other] > 0)
    )
    .map(block => LeftOutBlock {
      name: block.name,
      baseline: block.counts[baseline],
      other: block.counts[other],
    })
}

// The claims above are written in these terms.

spec fn is_used(block: Block, baseline: Int, other: Int) -> Bool {
  block.observations.get(baseline) is some(some(_))
    and block.observations.get(other) is some(some(_))
}

// Returns the number of a group's participants in the used blocks.
spec fn in_use(blocks: [Block], group: Int, baseline: Int, other: Int) -> Int {
  blocks.filter(block => is_used(block, baseline, other)).sum(block => block.count(group))
}

// The list is of just the unused blocks that have either group, in order, with their counts.
spec fn lists_unused(listed: [LeftOutBlock], blocks: [Block], baseline: Int, other: Int) -> Bool {
  unused = blocks.filter(
    block => not is_used(block, baseline, other) and block.count(baseline) + block.count(other) > 0
  )
  listed.size == unused.size and every at, block in unused {
    listed[at].name == block.name
      and listed[at].baseline == block.count(baseline)
      and listed[at].other == block.count(other)
  }
}

spec type Side = baseline | other

spec fn Totals.has_no_scatter(self, baseline: Str, other: Str, side: Side) -> Bool {
  first = @position(baseline) else return false
  second = @position(other) else return false
  used = with_both(@blocks(), first, second)
  is_flat(PairedFit(used, first, second, none), side)
    or (block_slope.of_blocks(@blocks()) is :found(line)
      and is_flat(PairedFit(used, first, second, line), side))
}

spec fn is_flat(fitted: PairedFit, side: Side) -> Bool {
  fitted.difference.is_constant()
    or if side is :baseline { fitted.baseline.is_constant() } else { fitted.other.is_constant() }
}

// Whether a result is too large is left to the tests.
spec fn Totals.bears_out_by_blocks(
  self,
  reason: Obstacle,
  baseline: Str,
  other: Str,
  set_aside: [Text],
) -> Bool {
  match reason {
    :unknown_group(_) | :same_group | :unknown_stratum(_) =>
      @bears_out(reason, baseline, other, set_aside)
    :too_few_blocks => @position(baseline) is some(first)
      and @position(other) is some(second)
      and @rest(set_aside).blocks().count(block => is_used(block, first, second)) < 2
    :too_large => true
    :too_few_participants(_) | :zero_denominator(_) => false
  }
}
