// Shows that no plan in a branch is faster than some total, in exact arithmetic.
//
// Put a price on each swimmer, and let a lineup cost its time plus its swimmers' prices. A plan
// pays each price at most once, so its time is at least its cost less the sum of all the prices.
// And its cost is at least what the teams would pay if each took the cheapest lineup in its
// bracket. That holds for any prices, so bad ones can make the search slow, but never wrong.
import ./branch { Branch, are_apart, is_used, total }
import ./candidates { Candidate }
import ./relay { all_different, swims_in }

part proofs/bound

// Prices and costs are counted in this many parts of a hundredth of a second.
pub const parts = 4096
pub const max_price = 1 << 52
pub type Price = Int where -max_price <= it <= max_price

// `cheapest` has the cost of each bracket's cheapest lineup, and `floor` is the bound, in parts.
pub type Bound { prices: List<Price>, cheapest: List<Int>, floor: Int }

// The bound is true of this plan, whichever of its candidates is singled out.
pub spec fn Bound.admits(self, plan: [Candidate]) -> Bool {
  @floor <= total(plan) * parts and every candidate in plan {
    candidate.bracket < @cheapest.size
      and @floor + priced(@prices, candidate) - @cheapest[candidate.bracket] <= total(plan) * parts
  }
}

pub spec fn priced(prices: [Price], candidate: Candidate) -> Int {
  Int(candidate.time) * parts + fee(prices, candidate)
}

pub spec fn fee(prices: [Price], candidate: Candidate) -> Int {
  [a, b, c, d] = candidate.lineup
  price_of(prices, a) + price_of(prices, b) + price_of(prices, c) + price_of(prices, d)
}

pub spec fn price_of(prices: [Price], swimmer: u32) -> Int {
  if swimmer < prices.size { prices[swimmer] } else { 0 }
}

// Returns none if some team has no candidates. `bracket_of` has each team's bracket.
pub fn Bound.of(branch: Branch, bracket_of: [u32], proposed: [Price]) -> Bound? {
  claim every plan: List<Candidate> {
    if branch.holds(bracket_of, plan) { result is some(bound) and bound.admits(plan) }
  }

  require proposed.size == branch.must_swim.size

  // A negative price would only be fair if every plan had to pay it.
  prices: List<Price> = List.filled_by(proposed.size, at => {
    if branch.must_swim[at] { proposed[at] } else { max(proposed[at], 0) }
  })

  var cheapest = List.filled(bracket_of.size, Int.max_value())
  for at, candidate in branch.pool {
    invariant every seen in branch.pool[..at] {
      seen.bracket < cheapest.size and cheapest[seen.bracket] <= priced(prices, seen)
    }

    cheapest[candidate.bracket] = min(cheapest[candidate.bracket], cost(prices, candidate))
  }

  if bracket_of.any(bracket => cheapest[bracket] == Int.max_value()) { return none }
  floor = bracket_of.sum(bracket => cheapest[bracket]) - prices.sum()

  bound = Bound { prices, cheapest, floor }
  prove every plan: List<Candidate> {
    if branch.holds(bracket_of, plan) { bound.admits(plan) }
  } by {
    floor_is_a_bound(bound, bracket_of, plan)
  }

  bound
}

// No plan in the branch has a lower total than this.
pub fn Bound.lowest_total(self) -> Int { max(@floor, 0).ceil_div(parts) }

// Whether the branch might have a plan whose total is under `limit`.
pub fn Bound.might_beat(self, limit: Int) -> Bool { @floor <= (limit - 1) * parts }

// Drops the candidates that can't be in a plan whose total is under `limit`.
pub fn Bound.narrow(self, branch: Branch, limit: Int) -> Branch {
  claim every candidate in result.pool { branch.pool.has(candidate) }
  claim every bracket_of: List<u32> {
    every plan: List<Candidate> {
      if branch.holds(bracket_of, plan) and @admits(plan) and total(plan) < limit {
        result.holds(bracket_of, plan)
      }
    }
  }

  Branch {
    pool: branch.pool.filter(candidate => @might_beat_with(limit, candidate)),
    must_swim: branch.must_swim,
  }
}

fn Bound.might_beat_with(self, limit: Int, candidate: Candidate) -> Bool {
  @floor + (cost(@prices, candidate) - @cheapest[candidate.bracket]) <= (limit - 1) * parts
}

fn cost(prices: [Price], candidate: Candidate) -> Int {
  claim result == priced(prices, candidate)

  [a, b, c, d] = candidate.lineup
  Int(candidate.time) * parts + prices[a] + prices[b] + prices[c] + prices[d]
}
