// The revised simplex method, for equations whose columns hold small whole numbers. A column is
// given as a list of rows: it has a one in a row that's listed once, a two in a row that's listed
// twice, and zeros elsewhere. The caller chooses the columns to bring into the basis.
import math

// Amounts that are this close are taken to be equal.
const tolerance = 1e-9

// Dividing by less than this would magnify rounding errors too much.
const least_rate = 1e-6

// Each row has a slot in the basis, for one column and the amount of it that's used.
pub type Simplex {
  pub readonly amounts: List<F64>,
  pub readonly duals: List<F64>,
  totals: List<F64>,
  inverse: List<List<F64>>,
  // Imagined, tiny additions to the amounts. They break ties, so that the method doesn't cycle.
  nudges: List<F64>,
}

// Starts with a column in each slot that has a one in that row alone. Call `set_costs` next.
pub fn Simplex.new(take totals: List<F64>) -> Simplex {
  size = totals.size
  Simplex {
    amounts: copy totals,
    totals,
    duals: List.filled(size, 0.0),
    inverse: List.filled_by(size, i => List.filled_by(size, j => if i == j { 1.0 } else { 0.0 })),
    nudges: List.filled(size, 1.0),
  }
}

// Gives the column in each slot a new cost. The duals and amounts are worked out afresh, which
// sheds the rounding errors that have built up in them.
pub fn Simplex.set_costs(edit self, costs: [F64]) {
  @duals.fill(0.0)
  for slot, cost in costs {
    add_scaled(edit @duals, @inverse[slot], cost)
    @amounts[slot] = max(math.dot(@inverse[slot], @totals), 0.0)
    @nudges[slot] = 1.0 + F64(slot + 2).sqrt() % 1.0
  }
}

// Adds an equation, in which the columns in these slots have a one, or a two if their slot is
// listed twice. Whatever they add up to beyond `total` is held in a new slot, whose column has a
// minus one there. Call `set_costs` next.
pub fn Simplex.add_row(edit self, slots: [Int], total: F64) {
  var line = List.filled(@totals.size, 0.0)
  for slot in slots { add_scaled(edit line, @inverse[slot], 1.0) }
  for edit each in @inverse { each.push(0.0) }
  @inverse.push(line + [-1.0])
  @totals.push(total)
  @amounts.push(0.0)
  @duals.push(0.0)
  @nudges.push(1.0)
}

// How much the total cost would change for each unit of this column.
pub inline fn Simplex.reduced_cost(self, rows: [Int], cost: F64) -> F64 {
  var reduced = cost
  for row in rows { reduced -= @duals[row] }
  reduced
}

// Brings in as much of a column as will fit, and returns the slot that it takes. Returns none if
// nothing limits it.
pub fn Simplex.bring_in(edit self, rows: [Int], cost: F64) -> Int? {
  reduced = @reduced_cost(rows, cost)
  var rates = List.filled(@amounts.size, 0.0)
  for slot, line in @inverse {
    for row in rows { rates[slot] += line[row] }
  }

  leaving = try @first_to_run_out(rates)
  amount = @amounts[leaving] / rates[leaving]
  nudge = @nudges[leaving] / rates[leaving]
  line = @inverse[leaving].map(entry => entry / rates[leaving])
  for slot, rate in rates {
    if rate.abs() < 1e-12 { continue }
    @amounts[slot] = max(@amounts[slot] - rate * amount, 0.0)
    @nudges[slot] -= rate * nudge
    add_scaled(edit @inverse[slot], line, -rate)
  }

  add_scaled(edit @duals, line, reduced)
  @amounts[leaving] = amount
  @nudges[leaving] = nudge
  @inverse[leaving] = line
  leaving
}

fn Simplex.first_to_run_out(self, rates: [F64]) -> Int? {
  var first: Int? = none, least = F64.infinity(), least_nudge = 0.0
  for slot, rate in rates {
    if rate < least_rate { continue }
    room = @amounts[slot] / rate
    nudge = @nudges[slot] / rate
    if room < least - tolerance or (room < least + tolerance and nudge < least_nudge) {
      (first, least, least_nudge) = (slot, room, nudge)
    }
  }

  first
}

simd fn add_scaled(edit target: [F64], source: [F64], factor: F64) {
  require target.size == source.size

  for at in 0..target.size { target[at] += factor * source[at] }
}
