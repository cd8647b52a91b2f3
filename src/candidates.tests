import ./model { swimmer }
import ./relay { Bracket }

const any_age = Division { bracket: Bracket { lowest: 0, highest: 600 } }

fn listed(roster: [Swimmer], divisions: [Division]) -> List<Candidate> {
  list(roster, generations.of(roster), divisions)
}

test "four swimmers are put in their fastest order, which needn't give anyone their best stroke" {
  roster = [
    swimmer(30, [10, 11, none, none]),
    swimmer(30, [12, 90, none, none]),
    swimmer(30, [none, none, 50, 20]),
    swimmer(30, [none, none, 21, 50]),
  ]

  expect listed(roster, [any_age]) == [Candidate { lineup: [1, 0, 3, 2], time: 64, division: 0 }]
}

test "four swimmers who can't cover the strokes are left out" {
  expect listed(List.filled(5, swimmer(30, [1, 1, none, 1])), [any_age]).is_empty()
}

test "a lineup is listed in each bracket that it fits, ends included" {
  brackets = [
    Bracket { lowest: 100, highest: 119 },
    Bracket { lowest: 100, highest: 120 },
    Bracket { lowest: 120, highest: 159 },
    Bracket { lowest: 121, highest: 159 },
  ]

  found =
    listed(List.filled(4, swimmer(30, [1, 1, 1, 1])), brackets.map(bracket => Division { bracket }))
  expect found.map(candidate => candidate.division) == [1, 2]
}

test "every four swimmers are listed once" {
  (size, quartets) = each((0, 0), (3, 0), (4, 1), (5, 5), (10, 210))
  expect listed(List.filled(size, swimmer(30, [1, 1, 1, 1])), [any_age]).size == quartets
}

test "a candidate's kind has its division, its mix of generations and its men" {
  roster = [30, 30, 30, 30, 70].map(age => swimmer(age, [1, 1, 1, 1], sex: :male))
  young = Division { bracket: Bracket { lowest: 0, highest: 159 } }
  old = Division { bracket: Bracket { lowest: 160, highest: 199 } }
  expect listed(roster, [young, old]).map(candidate => all_kinds(2)[candidate.kind()])
    == [Kind { division: 0, mix: 0, men: 4 }] + List.filled(4, Kind { division: 1, mix: 1, men: 4 })
}
