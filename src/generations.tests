import ./model { swimmer }

fn of_ages(ages: [Age]) -> List<Generation> { of(ages.map(age => swimmer(age, [1, 1, 1, 1]))) }

test "each bunch of ages is a generation, and so is a swimmer who's in neither" {
  expect of_ages([70, 27, 30, 68, 29]) == [1, 0, 0, 1, 0]
  expect of_ages([70, 27, 45, 30, 68, 29]) == [2, 0, 1, 0, 2, 0]
  expect of_ages([70, 27, 33, 30, 68, 29]) == [2, 0, 1, 0, 2, 0]
}

test "ages that are spread out are one generation, though they have a gap" {
  expect of_ages([24, 28, 32, 36, 46, 50, 54]) == [0, 0, 0, 0, 0, 0, 0]
  expect of_ages([30, 30]) == [0, 0]
  expect of_ages([]).is_empty()
}

test "if there are too many gaps, one that only parts a single swimmer is passed over" {
  expect of_ages([25, 25, 25, 35, 45, 65, 65, 65, 90]) == [0, 0, 0, 1, 2, 3, 3, 3, 3]
}

// This fails if `most_generations` is changed, and `mixes` and `mix` aren't.
test "two lineups have the same mix just when they have the same generations" {
  var seen = Map<List<u32>, Mix>()
  one_of_each: List<Generation> = List.filled_by(most_generations, at => at)
  for code in 0..most_generations.pow(4) {
    var lineup: Lineup = [0; 4]
    for seat in 0..4 {
      lineup[seat] = u32(code / most_generations.pow(seat) % most_generations)
    }

    found = mix(one_of_each, lineup)
    expect seen.get_or_insert(lineup.sorted(), found) == found
  }

  expect seen.size == mixes and Set.of(seen.values()).size == mixes
}
