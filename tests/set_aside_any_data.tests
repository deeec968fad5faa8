// What has to hold for any data and any strata that are set aside, in both comparisons.

import json
import random { Rng }
import uplift { CompareError, Comparison, GroupResult, Record, SetAsideStratum, Totals }
import ./helpers { blocked_records, check_soundness, scattered, sparse_records, totals_of }
import ./methods { Method, Outcome, outcome_of }

// At this false alarm rate, many of the drawn splits get a warning.
const rate = 0.5

fn outcome(method: Method, totals: Totals, set_aside: [Text]) -> Outcome {
  outcome_of(() => method.compare(totals, "c", "a", 0.9, rate, set_aside))
}

data Trial { records: List<Record>, set_aside: List<Text> }

// The names are those of some drawn records, so they're in any order and often repeated.
fn drawn_trial(seed: Int) -> Trial {
  var rng = random.new(seed)
  records = if rng.chance(0.5) { sparse_records(seed) } else { blocked_records(3, seed) }
  size = if records.is_empty() { 0 } else { rng.between(1, 4) }
  set_aside = List.filled_by(size, _ => "{records[rng.below(records.size)].stratum}")
  Trial { records, set_aside }
}

fn Trial.totals(self) -> Totals { totals_of(@records, [1, 1, 1]) }

fn Trial.count(self, group: Str, stratum: Str) -> Int {
  @records.count(r => r.group == group and r.stratum == stratum)
}

fn Trial.with_whole_count(self, group: GroupResult) -> GroupResult {
  GroupResult { ..group, participants: @records.count(r => r.group == group.name) }
}

// Adds the other records again, and then puts in the whole experiment's counts and warning.
fn Trial.plain_outcome(self, method: Method) -> Outcome {
  others = @records.filter(r => not @set_aside.has(r.stratum))
  warning = @totals().split_warning(rate)
  match outcome(method, totals_of(others, [1, 1, 1]), []) {
    :refused(error) => :refused(CompareError { reason: error.reason, warning })
    :compared(alone) => :compared(Comparison {
      ..alone,
      baseline: @with_whole_count(alone.baseline),
      other: @with_whole_count(alone.other),
      warning,
      set_aside: Set.of(@set_aside).keys().sorted().map(name => SetAsideStratum {
        name,
        baseline: @count("c", name),
        other: @count("a", name),
      }),
    })
  }
}

test "setting strata aside gives the other records' answer, to the last bit, whatever the merges" {
  set_time_limit(120s)
  method = each(Method.all)
  var results = List<Comparison>(), refusals = 0
  for seed in 0..400 {
    trial = drawn_trial(seed)
    found = outcome(method, trial.totals(), trial.set_aside)
    expect found == trial.plain_outcome(method)
    expect found == outcome(method, scattered(trial.records, seed), trial.set_aside.reversed())
    if found is :compared(result) {
      check_soundness(result)
      results.push(result)
    } else {
      refusals += 1
    }
  }

  // The draws reach each kind of answer.
  expect results.size >= 100 and refusals >= 30
  expect results.any(result => result.correction is :applied(_))
  expect results.any(result => result.correction is :skipped_no_variation)
  expect results.any(result => result.correction is :skipped_too_little_data)
  expect results.any(result => not result.caution.is_empty())
  expect results.any(result => result.warning is not none)
  expect results.any(
    result => not (result.blocks?.left_out.is_empty() else result.pooled_strata.is_empty())
  )
}

fn extreme(edit rng: Rng) -> F64 { [0.0, 5e-324, 1.0, 1e160, F64.max_value()][rng.below(5)] }

test "no number in a stratum that's set aside moves anything" (method: Method, seed: Int) {
  var rng = random.new(seed)
  trial = drawn_trial(seed)
  spoiled = trial.records.map(record => {
    if not trial.set_aside.has(record.stratum) { return record }
    earlier: F64? = if rng.chance(0.3) { none } else { -extreme(edit rng) }
    Record { ..record, numerator: extreme(edit rng), denominator: extreme(edit rng), earlier }
  })

  expect outcome(method, totals_of(spoiled, [1, 1, 1]), trial.set_aside)
    == outcome(method, trial.totals(), trial.set_aside)
}

test "after strata are set aside, a later comparison, merge or save is as it would have been" (
  method: Method,
  seed: Int,
) {
  trial = drawn_trial(seed)
  var totals = trial.totals(), untouched = trial.totals()
  _ = outcome(method, totals, trial.set_aside)
  expect outcome(method, totals, []) == outcome(method, untouched, [])

  totals.merge(trial.totals())
  untouched.merge(trial.totals())
  expect json.encode(totals) == json.encode(untouched)
}

test "by blocks, each participant is in just one of a used, a left-out and a set-aside block" {
  trial = drawn_trial(each(0..100))
  :compared(result) = outcome(:by_blocks, trial.totals(), trial.set_aside) else return
  blocks = result.blocks else panic("it's by blocks")

  // The answer moves if and only if the participant who changed is in a used block.
  for at, record in trial.records {
    if record.group == "b" { continue }
    var changed = copy trial
    changed.records[at].numerator += 1.0
    is_used = outcome(:by_blocks, changed.totals(), trial.set_aside) is :compared(moved)
      and moved.uncorrected != result.uncorrected
    listings = blocks.left_out.count(block => block.name == record.stratum)
      + result.set_aside.count(stratum => stratum.name == record.stratum)
    expect listings == if is_used { 0 } else { 1 }
  }
}
