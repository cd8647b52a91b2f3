part of bound

spec fn least_cost(cheapest: [Int], division_of: [u32]) -> Int {
  division_of.sum(division => cheapest.get(Int(division)) else 0)
}

proof fn floor_is_a_bound(bound: Bound, most_paid: Int, division_of: [u32], plan: [Candidate]) {
  require bound.floor == least_cost(bound.cheapest, division_of) - most_paid
  require costs_at_least(bound.prices, bound.cheapest, division_of, plan)
  require fees(bound.prices, plan) <= most_paid
  claim bound.admits(plan)
}

spec fn costs_at_least(
  prices: [NetPrice],
  cheapest: [Int],
  division_of: [u32],
  plan: [Candidate],
) -> Bool {
  plan.size == division_of.size and every team, candidate in plan {
    candidate.division == division_of[team]
      and candidate.division < cheapest.size
      and cheapest[candidate.division] <= priced(prices, candidate)
  }
}

spec fn fees(prices: [NetPrice], plan: [Candidate]) -> Int {
  plan.sum(candidate => fee(prices, candidate))
}

spec fn pays_at_most(branch: Branch, prices: [NetPrice], most_paid: Int) -> Bool {
  every division_of: List<u32> {
    every plan: List<Candidate> {
      if branch.holds(division_of, plan) { fees(prices, plan) <= most_paid }
    }
  }
}

// Nobody swims twice, and everyone with a negative price swims.
spec fn pays_fairly(prices: [NetPrice], plan: [Candidate]) -> Bool {
  are_apart(plan)
    and (every candidate in plan { all_different(candidate.lineup) })
    and every swimmer, price in prices {
      if price < 0 { is_used(swimmer, plan) }
    }
}

// Once the last lineup has paid, its swimmers' prices can be set to 0 for the others.
proof fn fees_are_paid_once(prices: [NetPrice], plan: [Candidate]) {
  require pays_fairly(prices, plan)
  claim fees(prices, plan) <= prices.sum()
  decreases plan.size

  if plan.size > 0 {
    others = plan[..plan.size - 1]
    [a, b, c, d] = plan[plan.size - 1].lineup
    left = waived(waived(waived(waived(prices, a), b), c), d)
    fees_are_paid_once(left, others)
    sum_same(others, candidate => fee(left, candidate), candidate => fee(prices, candidate))
  }
}

spec fn waived(prices: [NetPrice], swimmer: u32) -> [NetPrice] {
  claim result.sum() == prices.sum() - price_of(prices, swimmer)

  if swimmer < prices.size { prices.with_item_at(Int(swimmer), 0) } else { prices }
}

proof fn each_head_saves(
  before: [NetPrice],
  after: [NetPrice],
  group: [Bool],
  rebate: Int,
  plan: [Candidate],
) {
  require after.size == before.size and group.size == before.size
  require every at, price in before {
    after[at] == if group[at] { price - rebate } else { price }
  }

  claim fees(after, plan) == fees(before, plan) - rebate * heads(group, plan)
  decreases plan.size

  if plan.size > 0 {
    last = plan[plan.size - 1]
    prove fee(after, last) == fee(before, last) - rebate * heads_in(group, last)
    each_head_saves(before, after, group, rebate, plan[..plan.size - 1])
  }
}
