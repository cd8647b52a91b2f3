// Shows that no plan in a branch is faster than some total, in exact arithmetic.
//
// Put a price on each swimmer, and let a lineup cost its time plus its swimmers' prices. A plan
// pays each price at most once, so its time is at least its cost less the sum of all the prices.
// And its cost is at least what the teams would pay if each took the cheapest lineup in its
// bracket. That holds for any prices, so bad ones can make the search slow, but never wrong.
import ./branch { Branch }
import ./candidates { Candidate }

// Prices and costs are counted in this many parts of a hundredth of a second.
pub const parts = 4096
pub const max_price = 1 << 52
pub type Price = Int where -max_price <= it <= max_price

// `cheapest` has the cost of each bracket's cheapest lineup, and `floor` is the bound, in parts.
pub type Bound { prices: List<Price>, cheapest: List<Int>, floor: Int }

// Returns none if some team has no candidates. `bracket_of` has each team's bracket.
pub fn Bound.of(branch: Branch, bracket_of: [u32], proposed: [Price]) -> Bound? {
  // A negative price would only be fair if every plan had to pay it.
  prices: List<Price> = List.filled_by(proposed.size, at => {
    if branch.must_swim[at] { proposed[at] } else { max(proposed[at], 0) }
  })

  var cheapest = List.filled(bracket_of.size, Int.max_value())
  for candidate in branch.pool {
    cheapest[candidate.bracket] = min(cheapest[candidate.bracket], cost(prices, candidate))
  }

  if bracket_of.any(bracket => cheapest[bracket] == Int.max_value()) { return none }
  Bound { floor: bracket_of.sum(bracket => cheapest[bracket]) - prices.sum(), prices, cheapest }
}

// No plan in the branch has a lower total than this.
pub fn Bound.lowest_total(self) -> Int { max(@floor, 0).ceil_div(parts) }

// Whether the branch might have a plan whose total is under `limit`.
pub fn Bound.might_beat(self, limit: Int) -> Bool { @floor <= (limit - 1) * parts }

// The same, for the plans that have this candidate.
pub fn Bound.might_beat_with(self, limit: Int, candidate: Candidate) -> Bool {
  @floor + (cost(@prices, candidate) - @cheapest[candidate.bracket]) <= (limit - 1) * parts
}

fn cost(prices: [Price], candidate: Candidate) -> Int {
  [a, b, c, d] = candidate.lineup
  Int(candidate.time) * parts + prices[a] + prices[b] + prices[c] + prices[d]
}
