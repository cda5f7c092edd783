// A measured property of the sauce, by its thickness and, if it was measured so, its temperature.
import json { Json }

pub type Brix = F64 where 0.0 <= it <= 100.0, "must be from 0 to 100"

// There's a value for each of the table's temperatures, or just one if it has none.
pub data Row { brix: Brix, values: List<F64> }

pub data SauceTable { temperatures_c: List<F64> = [], rows: List<Row> }
  where rows.size >= 2, "needs at least two rows",
    every at in 1..rows.size { rows[at - 1].brix < rows[at].brix },
    "must have its rows in order of rising brix",
    every at in 1..temperatures_c.size { temperatures_c[at - 1] < temperatures_c[at] },
    "must have its temperatures in rising order",
    every row in rows { row.values.size == max(temperatures_c.size, 1) },
    "needs a value for each temperature in every row, or one value if it has no temperatures"

pub SauceTable is Json

// A point on one of a table's axes, which is `share` of the way from one entry to another.
type Position { below: Int, above: Int, share: F64 }

fn locate(wanted: F64, size: Int, entry: fn(Int) -> F64) -> Position {
  if wanted <= entry(0) { return Position { below: 0, above: 0, share: 0.0 } }

  for above in 1..size {
    if wanted < entry(above) {
      below = above - 1
      share = (wanted - entry(below)) / (entry(above) - entry(below))
      return Position { below, above, share }
    }
  }

  Position { below: size - 1, above: size - 1, share: 0.0 }
}

fn Position.blend(self, value: fn(Int) -> F64) -> F64 {
  low = value(@below)
  low + @share * (value(@above) - low)
}

// Interpolates in straight lines. Past an edge it gives the edge's value, so that the solver's
// guesses may stray there. Check `covers_brix` and `covers_temperature` before showing a result.
pub fn SauceTable.at(self, brix: F64, temperature: F64) -> F64 {
  down = locate(brix, @rows.size, row => @rows[row].brix)
  if @temperatures_c.is_empty() { return down.blend(row => @rows[row].values[0]) }

  across = locate(temperature, @temperatures_c.size, column => @temperatures_c[column])
  down.blend(row => across.blend(column => @rows[row].values[column]))
}

// The least value between two thicknesses and two temperatures. The table is straight between its
// entries, so that's at an entry or on the edge of the range.
pub fn SauceTable.least(self, thinnest: F64, thickest: F64, coldest: F64, hottest: F64) -> F64 {
  temperatures = corners(coldest, hottest, @temperatures_c)
  var least = F64.infinity()
  for brix in corners(thinnest, thickest, @rows.map(row => F64(row.brix))) {
    for temperature in temperatures { least = min(least, @at(brix, temperature)) }
  }

  least
}

fn corners(low: F64, high: F64, entries: [F64]) -> List<F64> {
  entries.filter(entry => low < entry < high) + [low, high]
}

pub fn SauceTable.covers_brix(self, brix: F64) -> Bool {
  @rows[0].brix <= brix <= @rows[@rows.size - 1].brix
}

pub fn SauceTable.covers_temperature(self, temperature: F64) -> Bool {
  highest = @temperatures_c.last() else return true
  @temperatures_c[0] <= temperature <= highest
}

pub fn SauceTable.all_values(self, is_allowed: fn(F64) -> Bool) -> Bool {
  @rows.all(row => row.values.all(is_allowed))
}
