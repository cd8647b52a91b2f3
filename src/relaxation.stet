// An easier problem, in which a team may be a blend of lineups: say half of one and half of
// another. Its solution suggests prices for the bound, a plan, and the next question to ask.
//
// It's worked in floating point, so the search takes all of that as advice, and trusts none of it.
import ./bound { Price, max_price, parts }
import ./branch { Branch, Question, Topic }
import ./candidates { Candidate }
import ./simplex { Simplex }

// There's a row for each swimmer, and then one for each bracket. A row's spare column sits its
// swimmer out, or leaves a team unfilled. A lineup is `barred` once an answer has ruled it out.
type Column = spare(row: Int) | lineup(Candidate) | barred

// What the rules forbid is allowed at the cost `penalty`, so that there's always a solution, and a
// branch can start from its parent's.
pub type Relaxation {
  simplex: Simplex,
  basis: List<Column>,
  swimmers: Size,
  ceiling: F64,
  penalty: F64,
}

// A column has to save this many hundredths to be worth bringing in.
pub const least_saving = 1e-3

// A smaller amount of a column is taken to be a rounding error.
const least_amount = 1e-5

// Every plan's total has to be under `ceiling`.
pub fn Relaxation.new(swimmers: Size, bracket_of: [u32], ceiling: Int) -> Relaxation {
  var totals = List.filled(swimmers, 1.0)
  for bracket in bracket_of {
    totals.grow_to(swimmers + Int(bracket) + 1, 0.0)
    totals[swimmers + Int(bracket)] += 1.0
  }

  basis = List.filled_by(totals.size, row => Column.spare(row))
  Relaxation { simplex: Simplex(totals), basis, swimmers, ceiling: F64(ceiling), penalty: 0.0 }
}

// Solves `side`, which is the part of the last branch that gives this answer.
pub fn Relaxation.after_answer(self, question: Question, answer: Bool, side: Branch) -> Relaxation {
  var next = copy self
  for edit column in next.basis {
    if column is :lineup(candidate) and not question.allows(answer, candidate) { column = :barred }
  }

  next.solve(side)
  next
}

// A high penalty magnifies rounding errors, so it starts low. But if the ages miss the brackets by
// one year, a blend can fill all but a sliver of a team, and that has to cost more than any plan.
pub fn Relaxation.solve(edit self, branch: Branch) {
  @penalty = @ceiling
  loop {
    @minimize(branch)
    if @total_cost(branch) >= @ceiling or not @pays_penalty(branch) { return }
    @penalty *= 8.0
  }
}

fn Relaxation.pays_penalty(self, branch: Branch) -> Bool {
  for slot, column in @basis {
    if @simplex.amounts[slot] > least_amount and @cost(column, branch) == @penalty { return true }
  }

  false
}

// The pool is too long to scan for each step, so the steps work from a shortlist until it runs dry.
fn Relaxation.minimize(edit self, branch: Branch) {
  // This is far more than it takes, unless rounding errors send it in circles.
  var steps_left = 200 * @basis.size
  while steps_left > 0 {
    @simplex.set_costs(@basis.map(column => @cost(column, branch)))
    shortlist = @shortlist(branch.pool)
    before = steps_left
    while steps_left > 0 and @improve(shortlist, branch) { steps_left -= 1 }
    if steps_left == before { return }
  }
}

fn Relaxation.cost(self, column: Column, branch: Branch) -> F64 {
  match column {
    :lineup(candidate) => F64(candidate.time)
    :spare(row) if @may_sit_out(row, branch) => 0.0
    :spare(_) | :barred => @penalty
  }
}

fn Relaxation.may_sit_out(self, row: Int, branch: Branch) -> Bool {
  row < @swimmers and not branch.must_swim[row]
}

// Takes the best from each stretch of the pool. The best overall would all share a few swimmers.
fn Relaxation.shortlist(self, pool: [Candidate]) -> List<Candidate> {
  pool.chunks(pool.size / 1000 + 1).filter_map(stretch => @best_of(stretch))
}

// Returns the candidate that would lower the cost fastest, if any would.
fn Relaxation.best_of(self, pool: [Candidate]) -> Candidate? {
  var best: Candidate? = none, lowest = -least_saving
  for candidate in pool {
    reduced = @simplex.reduced_cost(@rows(candidate), F64(candidate.time))
    if reduced < lowest { (best, lowest) = (candidate, reduced) }
  }

  best
}

// Brings in one column. Returns false if none helps.
fn Relaxation.improve(edit self, shortlist: [Candidate], branch: Branch) -> Bool {
  for row in 0..@swimmers {
    if @may_sit_out(row, branch) and @simplex.reduced_cost([row], 0.0) < -least_saving {
      return @bring_in(:spare(row), [row], 0.0)
    }
  }

  candidate = @best_of(shortlist) else return false
  @bring_in(:lineup(candidate), @rows(candidate), F64(candidate.time))
}

fn Relaxation.bring_in(edit self, column: Column, rows: [Int], cost: F64) -> Bool {
  slot = @simplex.bring_in(rows, cost) else return false
  @basis[slot] = column
  true
}

inline fn Relaxation.rows(self, candidate: Candidate) -> [Int; 5] {
  [a, b, c, d] = candidate.lineup
  [Int(a), Int(b), Int(c), Int(d), @swimmers + Int(candidate.bracket)]
}

// Any prices are safe, so one that's out of range may be clamped.
pub fn Relaxation.prices(self) -> List<Price> {
  List.filled_by(@swimmers, row => {
    (-@simplex.duals[row] * F64(parts)).round().to_int_clamped(-max_price, max_price)
  })
}

// Returns the lineups that are more than half used, if there's one for each team. Of two teams with
// the same bracket, the earlier gets the faster lineup.
pub fn Relaxation.rounded_plan(self, bracket_of: [u32]) -> List<Candidate>? {
  var favored = List<Candidate>(), plan = List<Candidate>()
  for slot, column in @basis {
    if column is :lineup(candidate) and @simplex.amounts[slot] > 0.5 + least_amount {
      favored.push(candidate)
    }
  }

  favored.sort_by(candidate => candidate.time)
  for bracket in bracket_of {
    at = try favored.find_where(candidate => candidate.bracket == bracket)
    plan.push(favored.remove(at))
  }

  plan
}

pub fn Relaxation.total_cost(self, branch: Branch) -> F64 {
  var total = 0.0
  for slot, column in @basis { total += @simplex.amounts[slot] * @cost(column, branch) }
  total
}

// How much of the swimmer the blend has on each side of a question.
pub data Split { question: Question, yes: F64, no: F64 }

// Returns the questions that the blend answers both ways, so that neither side can keep it.
pub fn Relaxation.splits(self, branch: Branch) -> List<Split> {
  var asked = Set<Question>()
  for slot, column in @basis {
    :lineup(candidate) = column else continue
    if not (least_amount < @simplex.amounts[slot] < 1.0 - least_amount) { continue }
    for stroke, swimmer in candidate.lineup {
      for about in [Topic.swims, :stroke(stroke), :bracket(candidate.bracket)] {
        _ = asked.add(Question { swimmer, about })
      }

      for other in candidate.lineup {
        if other > swimmer { _ = asked.add(Question { swimmer, about: :teammate(other) }) }
      }
    }
  }

  asked
    .map(question => @split(question, branch))
    .filter(each => min(each.yes, each.no) > least_amount)
}

fn Relaxation.split(self, question: Question, branch: Branch) -> Split {
  var yes = 0.0, no = 0.0
  for slot, column in @basis {
    amount = @simplex.amounts[slot]
    match column {
      :lineup(candidate) if candidate.has(question.swimmer) => {
        if question.allows(true, candidate) { yes += amount } else { no += amount }
      }
      :spare(row) if row == question.swimmer and @may_sit_out(row, branch) => no += amount
      else => {}
    }
  }

  Split { question, yes, no }
}
