import ./candidates { Candidate }
import ./model
import ./quota { Quota, Score }
import ./relaxation { fast, lineup, two_teams }

test "asks the question that raises the cost most" {
  // The blend has half of each lineup, but every plan needs the slow one.
  (branch, relaxation) = two_teams(fast + [lineup([9, 10, 11, 12], 200)], swimmers: 13)
  var guide = Guide([])
  split = guide.choose(relaxation, branch, 1000) else panic("there's a blend")
  expect split.question is :about(swimmer, :swims) and swimmer >= 9
}

test "has nothing to ask when there's no blend" {
  (branch, relaxation) =
    two_teams([lineup([0, 1, 2, 3], 100), lineup([4, 5, 6, 7], 100)], swimmers: 13)
  var guide = Guide([])
  expect guide.choose(relaxation, branch, 1000) is none
}

test "counts the older swimmers before it asks about one of them" {
  // The blend has half of each lineup, and so half of swimmer 9, who's the only one over 30.
  (branch, relaxation) = two_teams(fast + [lineup([9, 10, 11, 12], 200)], swimmers: 13)
  var roster = List.filled(13, model.swimmer(30, [1, 1, 1, 1]))
  roster[9].age = 70
  var guide = Guide(roster)
  split = guide.choose(relaxation, branch, 1000) else panic("there's a blend")
  group = List.filled_by(13, at => at == 9)
  expect split.question == :meets(Quota { tally: :swimmers(group), sense: :at_least, count: 1 })
}

// Takes a score for each division and number of men.
fn in_every_mix(scores: [[Score; 5]]) -> Tally {
  :lineups(all_kinds(scores.size).map(kind => scores[kind.division][kind.men]))
}

test "counts the pairs of men on all the teams that may choose, and on those below each gap" {
  teams = [
    model.team(280, 319, category: :choose),
    model.team(200, 239, category: :mixed),
    model.team(100, 119, category: :choose),
  ]

  expect pair_tallies(teams.map(team => team.division())) == [
    in_every_mix([[0, 0, 1, 1, 2], [0, 0, 0, 0, 0], [0, 0, 1, 1, 2]]),
    in_every_mix([[0, 0, 0, 0, 0], [0, 0, 0, 0, 0], [0, 0, 1, 1, 2]]),
  ]

  expect pair_tallies([teams[1].division()]).is_empty()
}

test "counts each mix of generations in each division, but only if there are generations" {
  divisions =
    [model.team(120, 159), model.team(160, 199, category: :choose)].map(team => team.division())
  young = List.filled(4, model.swimmer(30, [1, 1, 1, 1]))
  expect mix_tallies(young, divisions).is_empty()

  // Four men count as a lineup in either division, and as two pairs in the one that may choose.
  tallies = mix_tallies(young + [model.swimmer(70, [1, 1, 1, 1])], divisions)
  (division, expected) = each((0, "1"), (1, "1 2"))
  kind = Candidate { lineup: [0, 1, 2, 4], time: 4, division: u16(division), men: 4, mix: 1 }.kind()
  scores = tallies.filter_map(tally => {
    :lineups(each_kind) = tally else return none
    if each_kind[kind] > 0 { "{each_kind[kind]}" } else { none }
  })

  expect scores.join(" ") == expected
}
