// Checks comparisons against a plain version, which keeps the records and makes several passes over
// them in floats. It doesn't pool strata or skip the correction, so its data needs neither.

import random
import uplift { Record }
import ./helpers { group_names, totals_of }

const stratum_names: List<Text> = ["north", "south", "west"]

// A participant's values, each measured from the mean of their cell.
data Point { outcome: F64, earlier: F64 }
data PlainCell { share: F64, earlier_mean: F64, points: List<Point> }
data PlainGroup { ratio: F64, cells: List<PlainCell> }

fn mean(records: [Record], value: fn(Record) -> F64) -> F64 {
  records.sum(value) / F64(records.size)
}

fn plain_group(records: [Record], group: Str) -> PlainGroup {
  var top = 0.0, bottom = 0.0
  for name in stratum_names {
    stratum = records.filter(r => r.stratum == name)
    cell = stratum.filter(r => r.group == group)
    top += F64(stratum.size) / F64(records.size) * mean(cell, r => r.numerator)
    bottom += F64(stratum.size) / F64(records.size) * mean(cell, r => r.denominator)
  }

  ratio = top / bottom
  cells = stratum_names.map(name => {
    stratum = records.filter(r => r.stratum == name)
    cell = stratum.filter(r => r.group == group)
    usual = mean(stratum.filter(r => r.earlier is not none), r => r.earlier else 0.0)
    earlier_mean = mean(cell, r => (r.earlier else usual) - usual)
    outcome_mean = mean(cell, r => (r.numerator - ratio * r.denominator) / bottom)
    points = cell.map(r => Point {
      outcome: (r.numerator - ratio * r.denominator) / bottom - outcome_mean,
      earlier: (r.earlier else usual) - usual - earlier_mean,
    })

    PlainCell { share: F64(stratum.size) / F64(records.size), earlier_mean, points }
  })

  PlainGroup { ratio, cells }
}

fn PlainGroup.excess(self) -> F64 { @cells.sum(cell => cell.share * cell.earlier_mean) }

fn drawn_records(seed: Int) -> List<Record> {
  var rng = random.new(seed), records = List<Record>()
  for effect, group in group_names {
    for level, stratum in stratum_names {
      for i in 0..rng.between(3, 15) {
        habit = rng.normal()
        visits = F64(if i == 0 { 1 } else { rng.below(6) })
        numerator = visits * (F64(effect + 2 * level) + habit) + rng.normal()
        earlier: F64? = if i > 0 and rng.chance(0.2) { none } else { 50.0 + F64(level) + habit }
        records.push(Record { group, stratum, numerator, denominator: visits, earlier })
      }
    }
  }

  records
}

test "a comparison agrees with the plain version" {
  records = drawn_records(each(0..20))
  (baseline, other) = each((0, 1), (2, 0))
  groups = group_names.map(name => plain_group(records, name))
  points = groups.flat_map(group => group.cells.flat_map(cell => cell.points))
  scatter = points.sum(p => p.earlier * p.earlier)
  slope = points.sum(p => p.earlier * p.outcome) / scatter
  imbalance = groups[other].excess() - groups[baseline].excess()

  var before = 0.0, after = 0.0
  for at, group in groups {
    for cell in group.cells {
      n = F64(cell.points.size)
      leverage = cell.points.sum(p => p.earlier * p.earlier) / scatter
      left = cell.points.sum(p => (p.outcome - slope * p.earlier).powi(2)) / (n - 1.0 - leverage)
      after += left * imbalance * imbalance * leverage / scatter
      if at != baseline and at != other { continue }
      before += cell.share * cell.share / n * cell.points.sum(p => p.outcome.powi(2)) / (n - 1.0)
      after += cell.share * cell.share / n * left
    }
  }

  gap = groups[other].ratio - groups[baseline].ratio
  base = groups[baseline].ratio - slope * groups[baseline].excess()
  result = totals_of(records, [1, 1, 1]).compare(group_names[baseline], group_names[other])
  expect result.correction is :applied(coefficient) and coefficient.is_near(slope, 1e-11)
  expect result.baseline.corrected_ratio.is_near(base, 1e-11)
  expect result.uncorrected.value.is_near(gap, 1e-11)
  expect result.absolute.value.is_near(gap - slope * imbalance, 1e-11)
  expect result.relative is some(found)
    and found.value.is_near((gap - slope * imbalance) / base, 1e-11)
  expect result.standard_error.is_near(after.sqrt(), 1e-11)
  expect result.noise_removed is some(removed) and removed.is_near(1.0 - after / before, 1e-11)
}
