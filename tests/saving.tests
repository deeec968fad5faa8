import json
import uplift { Totals }
import ./helpers { measured, totals_of }

const saved_cell = `{"products":[["1",1],["5",-1],["17",-2],["1",1],["5",-1],["1",1],["1",2],`
  + `["13",-1],["1",2],["5",1],["1",1],["5",-1],["1",1],["1",2],["1",1]]}`

const saved_totals = `[{"name":"a","weight":1,"strata":{"north":`
  + saved_cell
  + `}},{"name":"b","weight":1,"strata":{}}]`

test "the saved form stays the same" {
  expect json.encode(totals_of(measured("a", [(1.0, 0.5), (3.0, 2.0)], "north"))) == saved_totals
  expect json.decode<Totals>(saved_totals).participants_in("a", "north") == 2
}

test "totals that nobody could have are refused" {
  (good, bad) = each(
    (`"name":"b"`, `"name":"a"`),
    (`"weight":1`, `"weight":0`),
    // A product is missing.
    (`["17",-2],`, ""),
    // The count is 0, negative, a fraction or too large.
    (`[["1",1]`, `[["0",0]`),
    (`[["1",1]`, `[["-1",1]`),
    (`[["1",1]`, `[["5",-1]`),
    (`[["1",1]`, `[["1",54]`),
    // The numerators have a negative variance, or a correlation above 1.
    (`["17",-2]`, `["1",0]`),
    (`["13",-1]`, `["15",-1]`),
    // Their squares are larger than any floats' are.
    (`["17",-2]`, `["17",3000]`),
    (`["17",-2]`, `["17",9000000000000]`),
  )

  expect json.decode<Totals>(saved_totals.replace(good, bad)) fails json.Error { .. }
}
