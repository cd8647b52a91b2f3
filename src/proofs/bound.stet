part of bound

spec fn least_cost(cheapest: [Int], bracket_of: [u32]) -> Int {
  bracket_of.sum(bracket => cheapest.get(Int(bracket)) else 0)
}

proof fn floor_is_a_bound(bound: Bound, bracket_of: [u32], plan: [Candidate]) {
  require bound.floor == least_cost(bound.cheapest, bracket_of) - bound.prices.sum()
  require costs_at_least(bound.prices, bound.cheapest, bracket_of, plan)
  require pays_fairly(bound.prices, plan)
  claim bound.admits(plan)

  fees_are_paid_once(bound.prices, plan)
}

spec fn costs_at_least(
  prices: [Price],
  cheapest: [Int],
  bracket_of: [u32],
  plan: [Candidate],
) -> Bool {
  plan.size == bracket_of.size and every team, candidate in plan {
    candidate.bracket == bracket_of[team]
      and candidate.bracket < cheapest.size
      and cheapest[candidate.bracket] <= priced(prices, candidate)
  }
}

spec fn fees(prices: [Price], plan: [Candidate]) -> Int {
  plan.sum(candidate => fee(prices, candidate))
}

// Nobody swims twice, and everyone with a negative price swims.
spec fn pays_fairly(prices: [Price], plan: [Candidate]) -> Bool {
  are_apart(plan)
    and (every candidate in plan { all_different(candidate.lineup) })
    and every swimmer, price in prices {
      if price < 0 { is_used(swimmer, plan) }
    }
}

// Once the last lineup has paid, its swimmers' prices can be set to 0 for the others.
proof fn fees_are_paid_once(prices: [Price], plan: [Candidate]) {
  require pays_fairly(prices, plan)
  claim fees(prices, plan) <= prices.sum()
  decreases plan.size

  if plan.size > 0 {
    others = plan[..plan.size - 1]
    [a, b, c, d] = plan[plan.size - 1].lineup
    left = waived(waived(waived(waived(prices, a), b), c), d)
    fees_are_paid_once(left, others)
    sum_same(others, candidate => fee(left, candidate), candidate => fee(prices, candidate))
  }
}

spec fn waived(prices: [Price], swimmer: u32) -> [Price] {
  claim result.sum() == prices.sum() - price_of(prices, swimmer)

  if swimmer < prices.size { prices.with_item_at(Int(swimmer), 0) } else { prices }
}
