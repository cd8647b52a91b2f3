// Sorts a club's swimmers into generations, if their ages come in bunches. The search only uses
// them to choose its questions, so they can't change the total.
import ./relay { Age, Lineup, Swimmer }

// There's room for two bunches, and for some swimmers who are in neither. The youngest is 0.
// `mixes`, `mix` and its two tables are worked out for this number, and have to change with it.
const most_generations = 4
pub type Generation = Int where 0 <= it < most_generations

// Ages come in bunches if gaps of at least this many years take up half of their range.
const years_between_bunches = 5

// If they do, a gap of at least this many years may part two generations.
const years_between_generations = 3

// The step from one swimmer's age up to the next. `parted` is how many swimmers are on the side
// that has fewer.
type Gap { years: Int, ends_at: Age, parted: Int }

// How much it's worth parting generations here. The wider a gap is, the further a team's age sum
// jumps if a swimmer is swapped for one across it. The more swimmers it parts, the more teams can
// make that swap. So a gap that only sets one swimmer apart counts for little, even if it's wide.
fn Gap.weight(self) -> Int { @years * @parted }

// Returns each swimmer's generation.
pub fn of(roster: [Swimmer]) -> List<Generation> {
  ages = roster.map(swimmer => swimmer.age).sorted()
  var gaps = List<Gap>(), range = 0
  for at in 1..ages.size {
    years = ages[at] - ages[at - 1]
    range += years
    if years < years_between_generations { continue }
    gaps.push(Gap { years, ends_at: ages[at], parted: min(at, ages.size - at) })
  }

  // Ages that are spread out leave a few gaps by chance, and heeding those slows the search.
  empty_years = gaps.map(gap => gap.years).filter(years => years >= years_between_bunches).sum()
  if 2 * empty_years < range { gaps.clear() }

  gaps.sort_by(gap => -gap.weight())
  gaps.truncate(most_generations - 1)
  roster.map(swimmer => gaps.count(gap => swimmer.age >= gap.ends_at))
}

// Two lineups have the same mix if they have as many swimmers as each other from each generation.
// This is the number of ways to share four swimmers among `most_generations`.
pub const mixes = 35
pub type Mix = u8 where it < mixes

// The mixes are numbered by how many of the four are past the first generation, then by how many of
// those are past the second, and then the third. That's a step for each of `most_generations` but
// the last.
pub fn mix(generation_of: [Generation], lineup: Lineup) -> Mix {
  first = lineup.count(swimmer => generation_of[swimmer] > 0)
  second = lineup.count(swimmer => generation_of[swimmer] > 1)
  third = lineup.count(swimmer => generation_of[swimmer] > 2)
  u8(fewer_among_three[first] + fewer_among_two[second] + third)
}

// Item n is the number of ways to share fewer than n swimmers among the three, or the two, oldest
// generations. So it's how many mixes to skip for n swimmers who are in those.
const fewer_among_three = [0, 1, 4, 10, 20]
const fewer_among_two = [0, 1, 3, 6, 10]
