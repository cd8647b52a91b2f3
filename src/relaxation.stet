// An easier problem, in which a team may be a blend of lineups: say half of one and half of
// another. Its solution suggests prices for the bound, a plan, and the next question to ask.
//
// It's worked in floating point, so the search takes all of that as advice, and trusts none of it.
import ./bound { Price, max_price, parts }
import ./branch { Branch, Question, Topic }
import ./candidates { Candidate, all_kinds }
import ./quota { Quota, Score, Tally, max_score }
import ./simplex { Simplex }

// There's a row for each swimmer, then one for each division, and then one for each quota. A row's
// spare column sits its swimmer out, leaves a team unfilled, or holds the room that its quota has
// left. A lineup is `barred` once an answer has ruled it out, and so is a breach of a quota.
type Column = spare(row: Int) | lineup(Candidate) | barred

pub type Relaxation {
  simplex: Simplex,

  // The column that's in each of the simplex's slots.
  basis: List<Column>,

  // Each spare column, as the list of rows that the simplex takes.
  spare_rows: List<List<Int>>,

  // The same for each class of lineup, leaving out its swimmers' rows.
  class_rows: List<List<Int>>,

  // The class of each kind of lineup. Kinds are priced by class, so that a step takes no longer for
  // there being many of them. candidates.stet says how the two relate.
  class_of: List<u32>,

  swimmers: Size,
  first_quota: Size,
  teams: Size,
  ceiling: F64,

  // What the rules forbid is allowed at this cost. So there's always a solution, and a branch can
  // start from its parent's.
  penalty: F64,
}

// A column has to save this many hundredths to be worth bringing in.
pub const least_saving = 1e-3

// A smaller amount of a column is taken to be a rounding error.
const least_amount = 1e-5

// Every plan's total has to be under `ceiling`.
pub fn Relaxation.new(swimmers: Size, division_of: [u32], ceiling: Int) -> Relaxation {
  var totals = List.filled(swimmers, 1.0)
  for division in division_of {
    totals.grow_to(swimmers + Int(division) + 1, 0.0)
    totals[swimmers + Int(division)] += 1.0
  }

  divisions = totals.size - swimmers
  Relaxation {
    basis: List.filled_by(totals.size, row => Column.spare(row)),
    spare_rows: List.filled_by(totals.size, row => [row]),
    class_rows: List.filled_by(divisions, division => [swimmers + division]),
    class_of: all_kinds(divisions).map(kind => u32(kind.division)),
    swimmers,
    first_quota: totals.size,
    simplex: Simplex(totals),
    teams: division_of.size,
    ceiling: F64(ceiling),
    penalty: 0.0,
  }
}

// Solves `side`, which is the part of the last branch that gives this answer.
pub fn Relaxation.after_answer(self, question: Question, answer: Bool, side: Branch) -> Relaxation {
  var next = copy self
  for edit column in next.basis {
    if column is :lineup(candidate) and not question.allows(answer, candidate) { column = :barred }
  }

  for quota in side.quotas[@basis.size - @first_quota..] { next.add_quota(quota) }
  next.solve(side)
  next
}

fn Relaxation.add_quota(edit self, quota: Quota) {
  row = @basis.size
  match quota.tally {
    :swimmers(group) => @limit_swimmers(row, group, quota)
    :lineups(scores) => @limit_lineups(row, scores, quota)
  }

  @basis.push(:barred)
  @spare_rows.push([row])
}

// The row limits how many sit out, so that no lineup has to be in it. If at least so many of
// a group swim, only so many of them can sit out. If at most so many do, that goes for the others.
fn Relaxation.limit_swimmers(edit self, row: Int, group: [Bool], quota: Quota) {
  is_at_least = quota.sense == :at_least
  limited = List.filled_by(@swimmers, at => at).filter(at => group[at] == is_at_least)
  needed = if is_at_least { quota.count } else { 4 * @teams - quota.count }

  for swimmer in limited { @spare_rows[swimmer].push(row) }
  slots = limited.filter_map(swimmer => @basis.find(:spare(swimmer)))
  @simplex.add_row(slots, F64(limited.size - needed))
}

// The row limits what the lineups score or, if that has to be at least so much, what they fall
// short by.
fn Relaxation.limit_lineups(edit self, row: Int, scores: [Score], quota: Quota) {
  is_at_least = quota.sense == :at_least
  limited = scores.map(score => if is_at_least { max_score - score } else { Int(score) })
  most = if is_at_least { max_score * @teams - quota.count } else { quota.count }

  // Each class is divided into one for each entry that its kinds have in the new row.
  var divided = List<List<Int>>(), positions = Map<(u32, Int), u32>()
  for kind, edit class in @class_of {
    entry = limited[kind]
    class = positions.get_or_insert_by((class, entry), () => {
      divided.push(@class_rows[class] + List.filled(entry, row))
      u32(divided.size - 1)
    })
  }

  @class_rows = divided
  var slots = List<Int>()
  for slot, column in @basis {
    if column is :lineup(candidate) { slots.grow_by(limited[candidate.kind()], slot) }
  }

  @simplex.add_row(slots, F64(most))
}

// A high penalty magnifies rounding errors, so it starts low. But if the ages miss the brackets by
// one year, a blend can fill all but a sliver of a team, and that has to cost more than any plan.
pub fn Relaxation.solve(edit self, branch: Branch) {
  @penalty = @ceiling
  loop {
    @minimize(branch)
    if @total_cost(branch) >= @ceiling or not @pays_penalty(branch) { return }
    @penalty *= 8.0
  }
}

fn Relaxation.pays_penalty(self, branch: Branch) -> Bool {
  for slot, column in @basis {
    if @simplex.amounts[slot] > least_amount and @cost(column, branch) == @penalty { return true }
  }

  false
}

// The pool is too long to scan for each step, so the steps work from a shortlist until it runs dry.
fn Relaxation.minimize(edit self, branch: Branch) {
  // This is far more than it takes, unless rounding errors send it in circles.
  var steps_left = 200 * @basis.size
  while steps_left > 0 {
    @simplex.set_costs(@basis.map(column => @cost(column, branch)))
    shortlist = @shortlist(branch.pool)
    before = steps_left
    while steps_left > 0 and @improve(shortlist, branch) { steps_left -= 1 }
    if steps_left == before { return }
  }
}

fn Relaxation.cost(self, column: Column, branch: Branch) -> F64 {
  match column {
    :lineup(candidate) => F64(candidate.time)
    :spare(row) if @is_spare_free(row, branch) => 0.0
    :spare(_) | :barred => @penalty
  }
}

fn Relaxation.is_spare_free(self, row: Int, branch: Branch) -> Bool {
  if row < @swimmers { not branch.must_swim[row] } else { row >= @first_quota }
}

// Takes the best from each stretch of the pool. The best overall would all share a few swimmers.
fn Relaxation.shortlist(self, pool: [Candidate]) -> List<Candidate> {
  class_costs = @class_costs()
  pool.chunks(pool.size / 1000 + 1).filter_map(stretch => @best_of(stretch, class_costs))
}

// What each class adds to a lineup's reduced cost.
fn Relaxation.class_costs(self) -> List<F64> {
  @class_rows.map(rows => @simplex.reduced_cost(rows, 0.0))
}

// Returns the candidate that would lower the cost fastest, if any would.
fn Relaxation.best_of(self, pool: [Candidate], class_costs: [F64]) -> Candidate? {
  var best: Candidate? = none, lowest = -least_saving
  for candidate in pool {
    reduced = @simplex.reduced_cost(swimmer_rows(candidate), F64(candidate.time))
      + class_costs[@class(candidate)]
    if reduced < lowest { (best, lowest) = (candidate, reduced) }
  }

  best
}

// Brings in one column. Returns false if none helps.
fn Relaxation.improve(edit self, shortlist: [Candidate], branch: Branch) -> Bool {
  for row, rows in @spare_rows {
    if @is_spare_free(row, branch) and @simplex.reduced_cost(rows, 0.0) < -least_saving {
      return @bring_in(:spare(row), rows, 0.0)
    }
  }

  candidate = @best_of(shortlist, @class_costs()) else return false
  rows = swimmer_rows(candidate)[..] + @class_rows[@class(candidate)]
  @bring_in(:lineup(candidate), rows, F64(candidate.time))
}

fn Relaxation.bring_in(edit self, column: Column, rows: [Int], cost: F64) -> Bool {
  slot = @simplex.bring_in(rows, cost) else return false
  @basis[slot] = column
  true
}

inline fn Relaxation.class(self, candidate: Candidate) -> u32 { @class_of[candidate.kind()] }

inline fn swimmer_rows(candidate: Candidate) -> [Int; 4] {
  [a, b, c, d] = candidate.lineup
  [Int(a), Int(b), Int(c), Int(d)]
}

// Returns a price for each swimmer, and then one for each quota. Any prices are safe, so one that's
// out of range may be clamped.
pub fn Relaxation.prices(self) -> List<Price> {
  (@spare_rows[..@swimmers] + @spare_rows[@first_quota..]).map(rows => {
    (@simplex.reduced_cost(rows, 0.0) * F64(parts)).round().to_int_clamped(-max_price, max_price)
  })
}

// Returns the lineups that are more than half used, if there's one for each team. Of two teams with
// the same division, the earlier gets the faster lineup.
pub fn Relaxation.rounded_plan(self, division_of: [u32]) -> List<Candidate>? {
  var favored = List<Candidate>(), plan = List<Candidate>()
  for slot, column in @basis {
    if column is :lineup(candidate) and @simplex.amounts[slot] > 0.5 + least_amount {
      favored.push(candidate)
    }
  }

  favored.sort_by(candidate => candidate.time)
  for division in division_of {
    at = try favored.find_where(candidate => candidate.division == division)
    plan.push(favored.remove(at))
  }

  plan
}

pub fn Relaxation.total_cost(self, branch: Branch) -> F64 {
  var total = 0.0
  for slot, column in @basis { total += @simplex.amounts[slot] * @cost(column, branch) }
  total
}

// How much of a swimmer the blend has on each side of a question.
pub data Split { question: Question, yes: F64, no: F64 }

// Returns the questions about a swimmer that the blend answers both ways, so that neither side can
// keep it.
pub fn Relaxation.splits(self, branch: Branch) -> List<Split> {
  var asked = Set<(u32, Topic)>()
  for slot, column in @basis {
    :lineup(candidate) = column else continue
    if not (least_amount < @simplex.amounts[slot] < 1.0 - least_amount) { continue }
    for stroke, swimmer in candidate.lineup {
      for topic in [Topic.swims, :stroke(stroke), :division(candidate.division)] {
        _ = asked.add((swimmer, topic))
      }

      for other in candidate.lineup {
        if other > swimmer { _ = asked.add((swimmer, :teammate(other))) }
      }
    }
  }

  asked
    .map(((swimmer, topic)) => @split(swimmer, topic, branch))
    .filter(each => min(each.yes, each.no) > least_amount)
}

fn Relaxation.split(self, swimmer: u32, topic: Topic, branch: Branch) -> Split {
  question = Question.about(swimmer, topic)
  var yes = 0.0, no = 0.0
  for slot, column in @basis {
    amount = @simplex.amounts[slot]
    match column {
      :lineup(candidate) if candidate.has(swimmer) => {
        if question.allows(true, candidate) { yes += amount } else { no += amount }
      }
      :spare(row) if row == swimmer and @is_spare_free(row, branch) => no += amount
      else => {}
    }
  }

  Split { question, yes, no }
}

// If the blend's tally is, say, five and a half, it asks whether a plan's is at least six.
pub fn Relaxation.quota_split(self, tally: Tally, branch: Branch) -> Split? {
  blended = @blend_count(tally)
  yes = blended - blended.floor()
  if min(yes, 1.0 - yes) <= least_amount { return none }
  count = try blended.ceil().to_int()
  quota = Quota { tally, sense: :at_least, count }

  // A rounding error could leave the blend in breach of an answer. Asking again would never end.
  if branch.quotas.has(quota) or branch.quotas.has(quota.opposite()) { return none }
  Split { question: :meets(quota), yes, no: 1.0 - yes }
}

fn Relaxation.blend_count(self, tally: Tally) -> F64 {
  var count = if tally is :swimmers(group) { F64(group.count(is_in => is_in)) } else { 0.0 }
  for slot, column in @basis {
    amount = @simplex.amounts[slot]
    match (tally, column) {
      (:swimmers(group), :spare(row)) if row < @swimmers and group[row] => count -= amount
      (:lineups(scores), :lineup(candidate)) => count += amount * F64(scores[candidate.kind()])
      else => {}
    }
  }

  count
}
