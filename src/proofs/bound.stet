part of bound

spec fn least_cost(cheapest: [Int], division_of: [u32]) -> Int {
  division_of.sum(division => cheapest.get(Int(division)) else 0)
}

proof fn floor_is_a_bound(bound: Bound, most_paid: Int, division_of: [u32], plan: [Candidate]) {
  require bound.floor == least_cost(bound.cheapest, division_of) - most_paid
  require costs_at_least(bound.prices, bound.cheapest, division_of, plan)
  require fees(bound.prices, plan) <= most_paid
  claim bound.admits(plan)
}

spec fn costs_at_least(
  prices: Prices,
  cheapest: [Int],
  division_of: [u32],
  plan: [Candidate],
) -> Bool {
  plan.size == division_of.size and every team, candidate in plan {
    candidate.division == division_of[team]
      and candidate.division < cheapest.size
      and cheapest[candidate.division] <= priced(prices, candidate)
  }
}

spec fn fees(prices: Prices, plan: [Candidate]) -> Int {
  plan.sum(candidate => fee(prices, candidate))
}

spec fn pays_at_most(branch: Branch, prices: Prices, most_paid: Int) -> Bool {
  every division_of: List<u32> {
    every plan: List<Candidate> {
      if branch.holds(division_of, plan) { fees(prices, plan) <= most_paid }
    }
  }
}

// Nobody swims twice, and everyone with a negative price swims.
spec fn pays_fairly(prices: Prices, plan: [Candidate]) -> Bool {
  are_apart(plan)
    and (every candidate in plan { all_different(candidate.lineup) })
    and (every price in prices.kinds { price == 0 })
    and every swimmer, price in prices.swimmers {
      if price < 0 { is_used(swimmer, plan) }
    }
}

// Once the last lineup has paid, its swimmers' prices can be set to 0 for the others.
proof fn fees_are_paid_once(prices: Prices, plan: [Candidate]) {
  require pays_fairly(prices, plan)
  claim fees(prices, plan) <= prices.swimmers.sum()
  decreases plan.size

  if plan.size > 0 {
    others = plan[..plan.size - 1]
    [a, b, c, d] = plan[plan.size - 1].lineup
    left = waived(waived(waived(waived(prices, a), b), c), d)
    fees_are_paid_once(left, others)
    sum_same(others, candidate => fee(left, candidate), candidate => fee(prices, candidate))
  }
}

spec fn waived(prices: Prices, swimmer: u32) -> Prices {
  claim result.swimmers.sum() == prices.swimmers.sum() - price_of(prices.swimmers, swimmer)

  if swimmer >= prices.swimmers.size { return prices }
  Prices { swimmers: prices.swimmers.with_item_at(Int(swimmer), 0), kinds: prices.kinds }
}

proof fn each_point_saves(
  before: Prices,
  after: Prices,
  tally: Tally,
  rebate: Int,
  plan: [Candidate],
) {
  require every candidate: Candidate {
    fee(after, candidate) == fee(before, candidate) - rebate * tally.of_one(candidate)
  }

  claim fees(after, plan) == fees(before, plan) - rebate * tally.of(plan)
  decreases plan.size

  if plan.size > 0 {
    each_point_saves(before, after, tally, rebate, plan[..plan.size - 1])
  }
}
