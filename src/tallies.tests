import ./candidates { Candidate }
import ./model
import ./quota { Score }

// Takes a score for each division and number of men.
fn in_every_mix(scores: [[Score; 5]]) -> Tally {
  :lineups(all_kinds(scores.size).map(kind => scores[kind.division][kind.men]))
}

test "counts the pairs of men on all the teams that may choose, and on those below each gap" {
  teams = [
    model.team(280, 319, category: :choose),
    model.team(200, 239, category: :mixed),
    model.team(100, 119, category: :choose),
  ]

  expect pair_tallies(teams.map(team => team.division())) == [
    in_every_mix([[0, 0, 1, 1, 2], [0, 0, 0, 0, 0], [0, 0, 1, 1, 2]]),
    in_every_mix([[0, 0, 0, 0, 0], [0, 0, 0, 0, 0], [0, 0, 1, 1, 2]]),
  ]

  expect pair_tallies([teams[1].division()]).is_empty()
}

test "counts each mix of generations in each division, but only if there are generations" {
  divisions =
    [model.team(120, 159), model.team(160, 199, category: :choose)].map(team => team.division())
  young = List.filled(4, model.swimmer(30, [1, 1, 1, 1]))
  expect mix_tallies(generations.of(young), divisions).is_empty()

  // Four men count as a lineup in either division, and as two pairs in the one that may choose.
  tallies = mix_tallies(generations.of(young + [model.swimmer(70, [1, 1, 1, 1])]), divisions)
  (division, expected) = each((0, "1"), (1, "1 2"))
  kind = Candidate { lineup: [0, 1, 2, 4], time: 4, division: u16(division), men: 4, mix: 1 }.kind()
  scores = tallies.filter_map(tally => {
    :lineups(each_kind) = tally else return none
    if each_kind[kind] > 0 { "{each_kind[kind]}" } else { none }
  })

  expect scores.join(" ") == expected
}
