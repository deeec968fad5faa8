// Mergeable totals for comparing averages and ratios between the groups of an experiment.
//
// Make `Totals` from a plan, `add` a record for each participant, `merge` totals that were kept
// apart, and then `compare` two groups, or `compare_by_blocks`. README.md has an example, and
// METHODS.md describes the methods.

pub module

part by_blocks, compare, comparing, report, results, saving, set_aside, split

import bytes { Bytes }
import json { Json }
import printf
import ./analysis/block { Block }
import ./analysis/block_slope
import ./analysis/caution { Caution, Side }
import ./analysis/cell { Cell, SavedCell }
import ./analysis/contrast { Contrast }
import ./analysis/fit { Fit }
import ./analysis/paired { PairedFit }
import ./analysis/sample { Profile, Sample }
import ./analysis/size_bias
import ./analysis/slope { Search, Slope }
import ./analysis/strata { Pooling, Stratum }
import ./analysis/uncertain { Interval, Uncertain }
import ./numerics/tails
import ./numerics/wide { Wide }

// Counts up to this are exact as floats too, which the arithmetic on them relies on.
pub const max_participants = 1 << 53

pub type Probability = F64 where 0.0 < it < 1.0

// A group, and its part of the planned split. Weights of 9 and 1 plan for 90% and 10%.
pub data PlannedGroup { name: Text, weight: u32 = 1 }

// All that's known of one participant.
pub data Record {
  group: Str,
  // A class that the participant was in before the trial, such as a country or a field.
  stratum: Str = "",
  numerator: F64,
  // Leave this as 1 to compare plain averages.
  denominator: F64 = 1.0,
  // A measurement from before the trial, which the participant's group can't have affected.
  earlier: F64? = none,
}

fn Record.is_finite(self) -> Bool {
  @numerator.is_finite() and @denominator.is_finite() and (@earlier else 0.0).is_finite()
}

pub type PlanError = too_few_groups | repeated_group(Text) | zero_weight(Text)

pub type RecordError =
  | unknown_group(Text)
  | not_finite
  | negative_denominator
  | too_many_participants

pub type MergeError = different_plans | too_many_participants

PlanError is Shown {
  fn text(self) -> Text {
    match self {
      :too_few_groups => "a plan needs at least two groups"
      :repeated_group(name) => "the plan has two groups named \"{name}\""
      :zero_weight(name) => "the group \"{name}\" has a weight of 0"
    }
  }
}

RecordError is Shown {
  fn text(self) -> Text {
    match self {
      :unknown_group(name) => "the plan has no group named \"{name}\""
      :not_finite => "a record can't hold a NaN or an infinity"
      :negative_denominator => "a denominator can't be negative"
      :too_many_participants => "a group can't have more than {max_participants} participants"
    }
  }
}

MergeError is Shown {
  fn text(self) -> Text {
    match self {
      :different_plans => "only totals with the same plan can be merged"
      :too_many_participants => "a group can't have more than {max_participants} participants"
    }
  }
}

// The running totals of an experiment. The groups are in the plan's order.
pub type Totals { plan: List<PlannedGroup>, groups: List<Group> }
  claim @groups.size == @plan.size and @plan.size >= 2

type Group { size: Int = 0, strata: Map<Text, Cell> = Map() }
  claim 0 <= @size <= max_participants
  claim @size == @strata.values().sum(cell => cell.count)

// Starts an experiment with no participants.
pub fn Totals.new(plan: [PlannedGroup]) -> Totals fails PlanError {
  claim if succeeds { result.plan == plan }
  claim if succeeds {
    every group in result.groups { group.size == 0 }
  }

  if plan.size < 2 { fail :too_few_groups }
  for at, group in plan {
    if group.weight == 0 { fail :zero_weight(group.name) }
    if plan[..at].any(other => other.name == group.name) { fail :repeated_group(group.name) }
  }

  Totals { plan, groups: List.filled(plan.size, Group {}) }
}

// Returns the number of participants in a group, or none if the plan has no such group.
pub fn Totals.participants(self, group: Str) -> Int? {
  claim (result is not none) == @plan.any(planned => planned.name == group)

  @groups[try @position(group)].size
}

// Returns the number of a group's participants in one stratum, or none if there's no such group.
pub fn Totals.participants_in(self, group: Str, stratum: Str) -> Int? {
  @groups[try @position(group)].count(stratum)
}

// Adds a participant. Totals keep no identities, so it's up to the caller to add each one once.
pub fn Totals.add(edit self, record: Record) fails RecordError {
  spec has_room = (old self).participants(record.group) is some(n) and n < max_participants

  claim succeeds == (has_room and record.is_finite() and record.denominator >= 0.0)
  claim @plan == old @plan
  claim if fails { identical(self, old self) }
  claim if succeeds {
    every group: Text {
      has_grown((old self).participants(group), @participants(group), ones(group == record.group))
    }
  }

  claim if succeeds {
    every group: Text {
      every stratum: Text {
        has_grown(
          (old self).participants_in(group, stratum),
          @participants_in(group, stratum),
          ones(group == record.group and stratum == record.stratum),
        )
      }
    }
  }

  at = @position(record.group) else fail :unknown_group(record.group)
  if not record.is_finite() { fail :not_finite }

  // Denominators that cancel out would give a ratio whose interval can't be trusted.
  if record.denominator < 0.0 { fail :negative_denominator }
  if @groups[at].size == max_participants { fail :too_many_participants }
  @groups[at].add(record)
}

// Adds the participants of other totals, which must have the same plan.
pub fn Totals.merge(edit self, other: Totals) fails MergeError {
  claim succeeds == (old @plan == other.plan and (old self).has_room_for(other))
  claim @plan == old @plan
  claim if fails { identical(self, old self) }
  claim if succeeds {
    every group: Text {
      has_grown(
        (old self).participants(group),
        @participants(group),
        other.participants(group) else 0,
      )
    }
  }

  claim if succeeds {
    every group: Text {
      every stratum: Text {
        has_grown(
          (old self).participants_in(group, stratum),
          @participants_in(group, stratum),
          other.participants_in(group, stratum) else 0,
        )
      }
    }
  }

  if @plan != other.plan { fail :different_plans }
  for at, group in @groups {
    if group.size + other.groups[at].size > max_participants { fail :too_many_participants }
  }

  for at, group in other.groups { @groups[at].merge(group) }
}

fn Totals.position(self, group: Str) -> Size? {
  claim if result is some(at) { at < @plan.size and @plan[at].name == group }

  @plan.find_where(planned => planned.name == group)
}

// Returns the strata that have participants, as the records name them.
fn Totals.stratum_names(self) -> Set<Text> {
  claim every group in @groups {
    every name, _ in group.strata { result.has(name) }
  }

  claim every name in result {
    any group in @groups { group.strata.has(name) }
  }

  var names = Set<Text>()
  for group in @groups { names.extend(group.strata.keys()) }
  names
}

fn Group.count(self, stratum: Str) -> Int { @strata.get(stratum)?.count else 0 }

fn Group.add(edit self, record: Record) {
  require @size < max_participants

  edit cell = @strata.get_or_insert_by(record.stratum, () => Cell())
  cell.add(record.numerator, record.denominator, record.earlier)
  @size += 1
}

fn Group.merge(edit self, other: Group) {
  require @size + other.size <= max_participants

  claim @size == old @size + other.size
  claim every stratum: Text {
    @count(stratum) == (old self).count(stratum) + other.count(stratum)
  }

  var merged = replace(edit @strata, Map())
  for stratum, cell in other.strata {
    invariant merged.values().sum(mine => mine.count)
        + _rest.entry_list().sum(entry => entry.value.count)
      == @size + other.size
    invariant every name: Text {
      (merged.get(name)?.count else 0) + (_rest.get(name)?.count else 0)
        == (old self).count(name) + other.count(name)
    }

    merged.get_or_insert_by(stratum, () => Cell()).merge(cell)
  }

  self = Group { size: @size + other.size, strata: merged }
}

// The claims above are written in these terms.

spec fn Totals.has_room_for(self, other: Totals) -> Bool {
  @groups.size == other.groups.size
    and every at, group in @groups { group.size + other.groups[at].size <= max_participants }
}

// A count has gone up by exactly this much, or else it's of a group that still isn't in the plan.
spec fn has_grown(before: Int?, after: Int?, added: Int) -> Bool {
  if before is some(was) { after is some(now) and now == was + added } else { after is none }
}

spec fn ones(is_counted: Bool) -> Int {
  if is_counted { 1 } else { 0 }
}
