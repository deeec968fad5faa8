// Checks what's refused, pooled and corrected against METHODS.md's rules, worked out from the
// records.

import random
import uplift { CompareError, Correction, Obstacle, Record }
import ./helpers { group_names, measured, sparse_records, totals_of }

fn plain_obstacle(records: [Record]) -> Obstacle? {
  for group in group_names {
    if records.count(r => r.group == group) < 2 { return :too_few_participants(group) }
  }

  for group in group_names {
    if records.count(r => r.group == group and r.denominator > 0.0) < 2 {
      return :zero_denominator(group)
    }
  }

  none
}

// Whether these strata, taken together, have fewer than two of some group.
fn is_thin(records: [Record], strata: [Str]) -> Bool {
  group_names.any(group => records.count(r => r.group == group and strata.has(r.stratum)) < 2)
}

fn size_of(records: [Record], stratum: Str) -> Int { records.count(r => r.stratum == stratum) }

fn plain_pool(records: [Record]) -> List<Str> {
  var names = records.map(r => r.stratum).sorted()
  names.dedup()
  thin = names.filter(name => is_thin(records, [name]))
  largest = thin.map(name => size_of(records, name)).max() else return []
  var pool = names.filter(name => size_of(records, name) <= 2 * largest)
  if is_thin(records, pool) {
    next = names.filter(name => not pool.has(name)).min_by(name => size_of(records, name))
    pool.push(next else panic("every group has two participants"))
  }

  pool.sorted()
}

fn differ(values: [F64]) -> Bool { values.any(value => value != values[0]) }

// Any coefficient stands for the fitted one, which plain.tests checks.
fn plain_correction(records: [Record], pool: [Str]) -> Correction {
  var is_varied = false, uneven_sizes = List<Int>()
  for _, stratum in records.group_by(r => if pool.has(r.stratum) {
    "the pool"
  } else {
    r.stratum
  }) {
    known = stratum.filter_map(r => r.earlier)
    average = if known.is_empty() { 0.0 } else { known.sum() / F64(known.size) }
    for _, cell in stratum.group_by(r => r.group) {
      if differ(cell.filter_map(r => r.earlier)) { is_varied = true }
      if differ(cell.map(r => r.earlier else average)) { uneven_sizes.push(cell.size) }
    }
  }

  if not is_varied { return :skipped_no_variation }
  if uneven_sizes == [2] { :skipped_too_little_data } else { :applied(0.0) }
}

// Returns the correction without its coefficient, or none if the records can't be compared.
fn check(records: [Record]) -> Correction? {
  totals = totals_of(records, [1, 1, 1])
  result = totals.compare("a", "b") catch error {
    expect plain_obstacle(records) == error.reason
    return none
  }

  expect plain_obstacle(records) is none
  pool = plain_pool(records)
  expect result.pooled_strata == pool.map(name => "{name}")
  kind = if result.correction is :applied(_) { Correction.applied(0.0) } else { result.correction }
  expect kind == plain_correction(records, pool)
  kind
}

test "any experiment is refused, pooled and corrected by the rules" (seed: Int) {
  _ = check(sparse_records(seed))
}

test "a thousand experiments keep the rules, and reach each of their outcomes" {
  set_time_limit(120s)
  outcomes = List.filled_by(1000, seed => check(sparse_records(seed)))
  expect outcomes.count(outcome => outcome is none) >= 10
  for kind in [Correction.applied(0.0), :skipped_no_variation, :skipped_too_little_data] {
    expect outcomes.count(outcome => outcome == kind) >= 10
  }
}

test "one odd earlier measurement among three or more starts a correction, if it's past the margin" {
  (odd_group, odd_stratum, size) = (each(group_names), each("x", "y"), each(2..9))
  (usual, odd, counts) = each(
    (0.0, 5e-324, true),
    (1e300, -1e300, true),
    (1.0, 1.0 + 4e-14, true),
    (1.0, 1.0 + 1e-14, false),
    (1.0, 1.0 + F64.epsilon(), false),
  )

  var records = List<Record>()
  for group in group_names {
    for stratum in ["x", "y"] {
      last = if group == odd_group and stratum == odd_stratum { odd } else { usual }
      records += measured(group, List.filled(size - 1, (usual, 0.0)) + [(last, 1e-20)], stratum)
    }
  }

  correction = totals_of(records, [1, 1, 1]).compare("a", "b").correction
  expect (correction is :skipped_no_variation) == not counts
  expect (correction is :skipped_too_little_data) == (counts and size == 2)
}
