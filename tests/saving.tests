import bytes
import codec
import json
import uplift { Record, Totals, max_participants }
import ./helpers { blanks, measured, planned, reloaded, rounded, totals_of }

const saved_cell = `{"products":[["1",1],["5",-1],["17",-2],["1",1],["5",-1],["1",1],["1",2],`
  + `["13",-1],["1",2],["5",1],["1",1],["5",-1],["1",1],["1",2],["1",1]]}`

const saved_totals = `[{"name":"a","weight":1,"strata":{"north":`
  + saved_cell
  + `}},{"name":"b","weight":1,"strata":{}}]`

const saved_hex = "a203f71cdf3019ce62456e6f7274688133a76f62413101624135206242313721624131016241"
  + "3520624131016241310262423133206241310262413501624131016241352062413101624131026241310141610160416201"

test "the saved form in JSON stays the same" {
  expect json.encode(totals_of(measured("a", [(1.0, 0.5), (3.0, 2.0)], "north"))) == saved_totals
  expect json.decode<Totals>(saved_totals).participants_in("a", "north") == 2
}

test "the saved form in bytes stays the same" {
  totals = totals_of(measured("a", [(1.0, 0.5), (3.0, 2.0)], "north"))
  expect codec.hex(bytes.encode(totals)) == saved_hex
  expect json.encode(reloaded(totals, as_json: false)) == saved_totals
}

// Returns a pair of participants in one cell, and two more who have 0 over 0.
fn half_blank() -> Totals {
  totals_of(measured("a", [(1.0, 0.5), (3.0, 2.0)], "north") + blanks("a", 2, "north"))
}

// Returns the form that those had before the number with 0 over 0 was saved, and any more sums.
fn saved_half_blank(more: Str = "") -> Text {
  saved_totals.replace(`[["1",1]`, `[["1",2]`).replace("]]}", "]" + more + "]}")
}

test "the number of participants with 0 over 0 is saved last" {
  back = reloaded(half_blank(), as_json: each(true, false))
  expect json.encode(back) == saved_half_blank(`,["1",1]`)
}

test "totals from before 0 over 0 was counted still open and merge" {
  var totals = json.decode<Totals>(saved_half_blank())
  expect json.encode(totals) == saved_half_blank()
  totals.merge(half_blank())
  expect totals.participants("a") == 8 and json.encode(totals).contains(`,["1",1]]}`)
}

test "in totals from before 0 over 0 was counted, every participant counts toward the caution" {
  // a has 5, 10, 15, 20, 30, 40, 50 and 70. b has 6, 8 and six participants with 0 over 0.
  unmeasured = `,["0",0]`.repeat(9)
  saved = `[{"name":"a","weight":1,"strata":{"":{"products":`
    + `[["1",3],["15",4],["5325",1],["1",3],["15",4],["1",3]`
    + unmeasured
    + `]}}},{"name":"b","weight":1,"strata":{"":{"products":`
    + `[["1",3],["7",1],["25",2],["1",1],["7",1],["1",1]`
    + unmeasured
    + `]}}}]`
  result = json.decode<Totals>(saved).compare("a", "b")
  expect rounded(result.absolute) == "-23 -41.597 -4.4028" and result.caution.is_empty()
}

test "a saved count of blanks is refused if it's negative, a fraction, repeated or too large" {
  more = each(`,["-1",0]`, `,["1",-1]`, `,["1",1],["1",1]`, `,["3",0]`, `,["1",2]`, `,["5",0]`)
  expect json.decode<Totals>(saved_half_blank(more)) fails json.Error { .. }
}

test "a saved count needn't be written with odd units" {
  respelled = saved_totals.replace(`[["1",1]`, each(`[["2",0]`, `[["8",-2]`))
  expect json.encode(json.decode<Totals>(respelled)) == saved_totals
}

test "the largest and smallest floats read back, at every count up to the limit" {
  x = each(F64.max_value(), 5e-324)
  as_json = each(true, false)
  record = Record { group: "a", numerator: -x, denominator: x, earlier: x }
  var totals = planned([7, 0xffff_ffff])
  for _ in 0..53 {
    totals.merge(reloaded(totals, as_json))
    totals.add(record)
  }

  totals.add(record)
  back = reloaded(totals, as_json)
  expect back.participants("a") == max_participants
  expect json.encode(back) == json.encode(totals)
}

test "strata that add up to more than the limit are refused" {
  var totals = totals_of([Record { group: "a", stratum: "north", numerator: 1.0 }])
  for _ in 0..53 { totals.merge(copy totals) }
  crowded = json.encode(totals).replace(`"north":`, `"south":` + saved_cell + `,"north":`)
  expect json.decode<Totals>(crowded) fails json.Error { .. }
}

test "totals that nobody could have are refused" {
  (good, bad) = each(
    (`"name":"b"`, `"name":"a"`),
    (`"weight":1`, `"weight":0`),
    // A product is missing.
    (`["17",-2],`, ""),
    // The count is 0, negative, a fraction or too large.
    (`[["1",1]`, `[["0",0]`),
    (`[["1",1]`, `[["-1",1]`),
    (`[["1",1]`, `[["5",-1]`),
    (`[["1",1]`, `[["1",54]`),
    // The numerators have a negative variance, or a correlation above 1.
    (`["17",-2]`, `["1",0]`),
    (`["13",-1]`, `["15",-1]`),
    // Their squares are larger than any floats' are.
    (`["17",-2]`, `["17",3000]`),
    (`["17",-2]`, `["17",9000000000000]`),
  )

  expect json.decode<Totals>(saved_totals.replace(good, bad)) fails json.Error { .. }
}

// Returns totals whose one cell has a participant for each row. A row has one, the numerator, the
// denominator, the earlier measurement and whether there is one. `nudge` is added to one product.
fn forged(rows: [[Int; 5]], nudged: (Int, Int) = (0, 0), nudge: Int = 0) -> Text {
  var products = List<Text>()
  for a in 0..5 {
    for b in 0..=a {
      total = rows.sum(row => row[a] * row[b]) + if (a, b) == nudged { nudge } else { 0 }
      products.push(`["` + "{total}" + `",0]`)
    }
  }

  saved_totals.replace(saved_cell, `{"products":[` + products.join(",") + "]}")
}

test "each kind of impossible participant is refused" {
  usual = [1, 5, 1, 2, 1]
  expect json.decode<Totals>(forged([usual, [1, 7, 3, 0, 0]])).participants("a") == 2

  // A denominator is negative, a measurement counts twice, or a missing one has a value.
  odd = each([1, 7, -3, 0, 0], [1, 7, -1, 0, 0], [1, 7, 3, 0, 2], [1, 7, 3, 4, 0])
  expect json.decode<Totals>(forged([usual, odd])) fails json.Error { .. }
}

test "a negative variance is refused in any variable, as is a covariance with no variance" {
  twins = List.filled(2, [1, 5, 1, 2, 1])
  expect json.decode<Totals>(forged(twins)).participants("a") == 2
  pair = each((1, 1), (2, 2), (3, 3), (2, 1), (3, 1), (3, 2))
  expect json.decode<Totals>(forged(twins, pair, -1)) fails json.Error { .. }
}
