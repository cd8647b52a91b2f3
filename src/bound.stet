// Shows that no plan in a branch is faster than some total, in exact arithmetic.
//
// Put a price on each swimmer, and let a lineup cost its time plus its swimmers' prices. A plan
// pays each price at most once, so its time is at least its cost less the sum of all the prices.
// And its cost is at least what the teams would pay if each took the cheapest lineup in its
// division. That holds for any prices, so bad ones can make the search slow, but never wrong.
//
// A quota can have a price too, which is taken off that of each swimmer in its group. If at least
// five of them swim, then a plan pays less by at least five times that price. A quota on the kinds
// of lineup takes its price off the lineups that it counts, in the same way.
import ./branch { Branch, are_apart, is_used, total }
import ./candidates { Candidate, kinds_in_division }
import ./quota { Quota, Tally }
import ./relay { all_different, swims_in }

part proofs/bound

// Prices and costs are counted in this many parts of a hundredth of a second.
pub const parts = 4096
pub const max_price = 1 << 52
pub type Price = Int where -max_price <= it <= max_price

// A price, less those of the quotas that count it. Five of these and a time fit in an Int.
type NetPrice = Int where -(1 << 60) <= it <= 1 << 60

// A lineup pays for each of its swimmers, and for its kind.
data Prices { swimmers: List<NetPrice>, kinds: List<NetPrice> }

// `cheapest` has the cost of each division's cheapest lineup, and `floor` is the bound, in parts.
pub type Bound { prices: Prices, cheapest: List<Int>, floor: Int }

// The bound is true of this plan, whichever of its candidates is singled out.
pub spec fn Bound.admits(self, plan: [Candidate]) -> Bool {
  @floor <= total(plan) * parts and every candidate in plan {
    candidate.division < @cheapest.size
      and @floor + priced(@prices, candidate) - @cheapest[candidate.division] <= total(plan) * parts
  }
}

pub spec fn priced(prices: Prices, candidate: Candidate) -> Int {
  Int(candidate.time) * parts + fee(prices, candidate)
}

pub spec fn fee(prices: Prices, candidate: Candidate) -> Int {
  [a, b, c, d] = candidate.lineup
  price_of(prices.swimmers, a)
    + price_of(prices.swimmers, b)
    + price_of(prices.swimmers, c)
    + price_of(prices.swimmers, d)
    + price_of(prices.kinds, candidate.kind())
}

pub spec fn price_of(prices: [NetPrice], at: u32) -> Int {
  if at < prices.size { prices[at] } else { 0 }
}

// Returns none if some team has no candidates. `division_of` has each team's division.
pub fn Bound.of(branch: Branch, division_of: [u32], proposed: [Price]) -> Bound? {
  claim every plan: List<Candidate> {
    if branch.holds(division_of, plan) { result is some(bound) and bound.admits(plan) }
  }

  (prices, most_paid) = fair_prices(branch, kinds_in_division * division_of.size, proposed)
  var cheapest = List.filled(division_of.size, Int.max_value())
  for at, candidate in branch.pool {
    invariant every seen in branch.pool[..at] {
      seen.division < cheapest.size and cheapest[seen.division] <= priced(prices, seen)
    }

    cheapest[candidate.division] = min(cheapest[candidate.division], cost(prices, candidate))
  }

  if division_of.any(division => cheapest[division] == Int.max_value()) { return none }
  floor = division_of.sum(division => cheapest[division]) - most_paid

  bound = Bound { prices, cheapest, floor }
  prove every plan: List<Candidate> {
    if branch.holds(division_of, plan) { bound.admits(plan) }
  } by {
    floor_is_a_bound(bound, most_paid, division_of, plan)
  }

  bound
}

// Returns the net prices, and the most that a plan in the branch pays in all. `proposed` has
// a price for each swimmer, and then one for each quota.
fn fair_prices(branch: Branch, kinds: Size, proposed: [Price]) -> (Prices, Int) {
  require proposed.size == branch.must_swim.size + branch.quotas.size
  claim pays_at_most(branch, result.0, result.1)

  // A negative price would only be fair if every plan had to pay it.
  swimmers = branch.must_swim.size
  own: List<NetPrice> = List.filled_by(swimmers, at => {
    if branch.must_swim[at] { proposed[at] } else { max(proposed[at], 0) }
  })

  var prices = Prices { swimmers: own, kinds: List.filled(kinds, 0) }
  var most_paid = prices.swimmers.sum()
  prove every division_of: List<u32> {
    every plan: List<Candidate> {
      if branch.holds(division_of, plan) { fees(prices, plan) <= most_paid }
    }
  } by {
    fees_are_paid_once(prices, plan)
  }

  for at, quota in branch.quotas {
    // Each quota lowers the prices, and lowers the most that's paid by no more than any plan saves.
    invariant pays_at_most(branch, prices, most_paid)

    rebate = match quota.sense {
      :at_least => max(proposed[swimmers + at], 0)
      :at_most => -max(proposed[swimmers + at], 0)
    }

    prices = after_rebate(prices, quota.tally, rebate)
    most_paid -= rebate * quota.count
  }

  (prices, most_paid)
}

fn after_rebate(prices: Prices, tally: Tally, rebate: Price) -> Prices {
  require match tally {
    :swimmers(group) => group.size == prices.swimmers.size
    :lineups(scores) => scores.size <= prices.kinds.size
  }

  claim every plan: List<Candidate> {
    fees(result, plan) == fees(prices, plan) - rebate * tally.of(plan)
  } by {
    each_point_saves(prices, result, tally, rebate, plan)
  }

  var after = copy prices
  match tally {
    :swimmers(group) => after.swimmers = List.filled_by(group.size, at => {
      if group[at] { prices.swimmers[at] - rebate } else { prices.swimmers[at] }
    })
    :lineups(scores) => after.kinds = List.filled_by(prices.kinds.size, at => {
      if at < scores.size { prices.kinds[at] - rebate * scores[at] } else { prices.kinds[at] }
    })
  }

  after
}

// No plan in the branch has a lower total than this.
pub fn Bound.lowest_total(self) -> Int { max(@floor, 0).ceil_div(parts) }

// Whether the branch might have a plan whose total is under `limit`.
pub fn Bound.might_beat(self, limit: Int) -> Bool { @floor <= (limit - 1) * parts }

// Drops the candidates that can't be in a plan whose total is under `limit`.
pub fn Bound.narrow(self, branch: Branch, limit: Int) -> Branch {
  claim every candidate in result.pool { branch.pool.has(candidate) }
  claim every division_of: List<u32> {
    every plan: List<Candidate> {
      if branch.holds(division_of, plan) and @admits(plan) and total(plan) < limit {
        result.holds(division_of, plan)
      }
    }
  }

  Branch {
    pool: branch.pool.filter(candidate => @might_beat_with(limit, candidate)),
    must_swim: branch.must_swim,
    quotas: branch.quotas,
  }
}

fn Bound.might_beat_with(self, limit: Int, candidate: Candidate) -> Bool {
  @floor + (cost(@prices, candidate) - @cheapest[candidate.division]) <= (limit - 1) * parts
}

fn cost(prices: Prices, candidate: Candidate) -> Int {
  claim result == priced(prices, candidate)

  [a, b, c, d] = candidate.lineup
  swimmers = prices.swimmers[a] + prices.swimmers[b] + prices.swimmers[c] + prices.swimmers[d]
  Int(candidate.time) * parts + swimmers + prices.kinds[candidate.kind()]
}
