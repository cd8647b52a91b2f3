// Two teams share a division. Swimmer 0 is in the two fastest lineups, and the best total is 210.
const pool = [
  Candidate { lineup: [0, 1, 2, 3], time: 100, division: 0 },
  Candidate { lineup: [0, 5, 6, 7], time: 100, division: 0 },
  Candidate { lineup: [4, 5, 6, 7], time: 110, division: 0 },
  Candidate { lineup: [8, 5, 6, 7], time: 150, division: 0, men: 4 },
]

fn bound_at(prices: [Price], division_of: [u32] = [0, 0]) -> Bound? {
  Bound.of(Branch { pool: copy pool[..], must_swim: List.filled(9, false) }, division_of, prices)
}

test "without prices, each team is taken to get the fastest lineup" {
  bound = bound_at([0; 9]) else panic("the teams have candidates")
  expect bound.might_beat(201) and not bound.might_beat(200)
}

test "a price on the swimmer that both teams want makes the bound exact" {
  bound = bound_at([10 * parts, 0, 0, 0, 0, 0, 0, 0, 0]) else panic("the teams have candidates")
  expect bound.might_beat(211) and not bound.might_beat(210)
  expect pool.map(candidate => bound.might_beat_with(211, candidate)) == [true, true, true, false]
}

test "no prices rule out the best plan" (prices: [Price; 9]) {
  bound = bound_at(prices) else panic("the teams have candidates")
  expect bound.might_beat(211)
  expect bound.might_beat_with(211, pool[0]) and bound.might_beat_with(211, pool[2])
}

test "there's no bound if a team has no candidates" { expect bound_at([0; 9], [0, 1]) is none }

// Only the slowest lineup has swimmer 8, so the best total with her is 250. The quota's is the
// last of the prices.
fn bound_with_8(prices: [Price], sense: quota.Sense) -> Bound {
  only_8 = List.filled_by(9, at => at == 8)
  with_8 = match sense {
    :at_least => Quota { tally: :swimmers(only_8), sense, count: 1 }
    :at_most => Quota { tally: :swimmers(only_8.map(is_8 => not is_8)), sense, count: 7 }
  }

  branch = Branch { pool: copy pool[..], must_swim: List.filled(9, false), quotas: [with_8] }
  Bound.of(branch, [0, 0], prices) else panic("the teams have candidates")
}

test "a price on a quota charges for the slow swimmer that it requires" {
  bound = bound_with_8([0, 0, 0, 0, 0, 0, 0, 0, 0, 50 * parts], each(:at_least, :at_most))
  expect bound.might_beat(251) and not bound.might_beat(250)
}

test "no prices rule out the best plan that meets a quota" (prices: [Price; 10]) {
  bound = bound_with_8(prices, each(:at_least, :at_most))
  expect bound.might_beat(251)
  expect bound.might_beat_with(251, pool[0]) and bound.might_beat_with(251, pool[3])
}

// The slowest lineup is also the only one with four men.
fn bound_with_men(prices: [Price], sense: quota.Sense) -> Bound {
  with_men = match sense {
    :at_least => Quota { tally: :lineups([0, 0, 1, 0, 2]), sense, count: 2 }
    :at_most => Quota { tally: :lineups([2, 0, 1, 0, 0]), sense, count: 2 }
  }

  branch = Branch { pool: copy pool[..], must_swim: List.filled(9, false), quotas: [with_men] }
  Bound.of(branch, [0, 0], prices) else panic("the teams have candidates")
}

test "a price on a quota charges for the slow kind of lineup that it requires" {
  bound = bound_with_men([0, 0, 0, 0, 0, 0, 0, 0, 0, 25 * parts], each(:at_least, :at_most))
  expect bound.might_beat(251) and not bound.might_beat(250)
}

test "no prices rule out the best plan that meets a quota on lineups" (prices: [Price; 10]) {
  bound = bound_with_men(prices, each(:at_least, :at_most))
  expect bound.might_beat(251)
  expect bound.might_beat_with(251, pool[0]) and bound.might_beat_with(251, pool[3])
}
