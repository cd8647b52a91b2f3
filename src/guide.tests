import ./generations
import ./model
import ./quota { Quota }
import ./relaxation { fast, lineup, two_teams }
import ./tallies

test "asks the question that raises the cost most" {
  // The blend has half of each lineup, but every plan needs the slow one.
  (branch, relaxation) = two_teams(fast + [lineup([9, 10, 11, 12], 200)], swimmers: 13)
  var guide = Guide([])
  split = guide.choose(relaxation, branch, 1000) else panic("there's a blend")
  expect split.question is :about(swimmer, :swims) and swimmer >= 9
}

test "has nothing to ask when there's no blend" {
  (branch, relaxation) =
    two_teams([lineup([0, 1, 2, 3], 100), lineup([4, 5, 6, 7], 100)], swimmers: 13)
  var guide = Guide([])
  expect guide.choose(relaxation, branch, 1000) is none
}

test "counts the older swimmers before it asks about one of them" {
  // The blend has half of each lineup, and so half of swimmer 9, who's the only one over 30.
  (branch, relaxation) = two_teams(fast + [lineup([9, 10, 11, 12], 200)], swimmers: 13)
  var roster = List.filled(13, model.swimmer(30, [1, 1, 1, 1]))
  roster[9].age = 70
  var guide = Guide(tallies.list(roster, generations.of(roster), []))
  split = guide.choose(relaxation, branch, 1000) else panic("there's a blend")
  group = List.filled_by(13, at => at == 9)
  expect split.question == :meets(Quota { tally: :swimmers(group), sense: :at_least, count: 1 })
}
