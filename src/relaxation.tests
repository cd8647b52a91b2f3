import ./bound { Bound }

pub fn lineup(swimmers: [u32; 4], time: u32) -> Candidate {
  Candidate { lineup: swimmers, time, division: 0 }
}

// Each two of these share a swimmer. So a plan has just one of them, but a blend has half of each.
pub const fast: List<Candidate> = [
  lineup([0, 1, 3, 4], 100),
  lineup([1, 2, 5, 6], 100),
  lineup([2, 0, 7, 8], 100),
]

// Solves the relaxation for two teams in one division.
pub fn two_teams(take pool: List<Candidate>, swimmers: Size = 20) -> (Branch, Relaxation) {
  branch = Branch { pool, must_swim: List.filled(swimmers, false) }
  var relaxation = Relaxation(swimmers, [0, 0], 1000)
  relaxation.solve(branch)
  (branch, relaxation)
}

fn might_beat(limit: Int, branch: Branch, relaxation: Relaxation) -> Bool {
  Bound.of(branch, [0, 0], relaxation.prices()) is some(bound) and bound.might_beat(limit)
}

test "when no blend helps, it gives the best plan and prices that show it" {
  pool = [lineup([4, 5, 6, 7], 110), lineup([0, 5, 6, 7], 100), lineup([0, 1, 2, 3], 100)]
  (branch, relaxation) = two_teams(pool)
  expect relaxation.rounded_plan([0, 0]) == [pool[2], pool[0]]
  expect might_beat(211, branch, relaxation) and not might_beat(210, branch, relaxation)
  expect relaxation.splits(branch).is_empty()
}

test "its prices rule out teams that all need the same swimmer" {
  (branch, relaxation) = two_teams([lineup([0, 1, 2, 3], 100), lineup([0, 5, 6, 7], 100)])
  expect relaxation.rounded_plan([0, 0]) is none
  expect not might_beat(1000, branch, relaxation)
}

test "either answer to a split does away with a blend" {
  (branch, blended) = two_teams(fast + [lineup([9, 10, 11, 12], 200)])
  expect might_beat(251, branch, blended) and not might_beat(250, branch, blended)

  splits = blended.splits(branch)
  expect not splits.is_empty()
  for split in splits {
    var has_best = false
    for answer in [true, false] {
      side = branch.where_answer_is(split.question, answer)
      relaxation = blended.after_answer(split.question, answer, side)
      expect not relaxation.splits(side).any(each => each.question == split.question)
      if might_beat(301, side, relaxation) { has_best = true }
    }

    expect has_best
  }
}

test "either answer about a head count does away with a blend" {
  // The blend has half of each fast lineup and half of the first slow one.
  slow = [
    lineup([9, 10, 11, 12], 200),
    lineup([13, 10, 11, 12], 201),
    lineup([14, 10, 11, 12], 250),
  ]
  (branch, blended) = two_teams(fast + slow)
  group = List.filled_by(20, at => at == 9 or at == 13)
  split = blended.quota_split(:swimmers(group), branch) else panic("half of one of them swims")
  expect split.question == :meets(Quota { tally: :swimmers(group), sense: :at_least, count: 1 })

  (answer, lowest) = each((true, 300), (false, 275))
  side = branch.where_answer_is(split.question, answer)
  relaxation = blended.after_answer(split.question, answer, side)
  expect might_beat(lowest + 1, side, relaxation) and not might_beat(lowest, side, relaxation)
  expect relaxation.quota_split(:swimmers(group), side) is none

  // Not even a blend that ignores the answer is asked again.
  expect blended.quota_split(:swimmers(group), side) is none
}

test "either answer about the kinds of lineup does away with a blend" {
  // The blend has half of each fast lineup and half of the first slow one, which is mixed.
  slow = [Candidate { ..lineup([9, 10, 11, 12], 200), men: 2 }, lineup([14, 10, 11, 12], 250)]
  (branch, blended) = two_teams(fast + slow)
  pairs = Tally.lineups(all_kinds(1).map(kind => [0, 0, 1, 0, 2][kind.men]))
  split = blended.quota_split(pairs, branch) else panic("half of a pair of men swims")
  expect split.question == :meets(Quota { tally: pairs, sense: :at_least, count: 1 })

  (answer, lowest) = each((true, 300), (false, 275))
  side = branch.where_answer_is(split.question, answer)
  relaxation = blended.after_answer(split.question, answer, side)
  expect might_beat(lowest + 1, side, relaxation) and not might_beat(lowest, side, relaxation)
  expect relaxation.quota_split(pairs, side) is none
}
