// Sorts a club's swimmers into generations, if their ages come in bunches. The search only uses
// them to choose its questions, so they can't change the total.
import ./relay { Age, Lineup, Swimmer }

// There's room for two bunches, and for some swimmers who are in neither. The youngest is 0.
const most_generations = 4
pub type Generation = Int where 0 <= it < most_generations

// A smaller gap between two ages doesn't part generations.
const least_gap = 3

// Ages come in bunches if gaps of at least this take up half of their range.
const wide_gap = 5

// The step from one swimmer's age up to the next. `parted` is how many swimmers are on the side
// that has fewer.
type Gap { years: Int, ends_at: Age, parted: Int }

// Returns each swimmer's generation.
pub fn of(roster: [Swimmer]) -> List<Generation> {
  ages = roster.map(swimmer => swimmer.age).sorted()
  var gaps = List<Gap>(), range = 0
  for at in 1..ages.size {
    years = ages[at] - ages[at - 1]
    range += years
    if years < least_gap { continue }
    gaps.push(Gap { years, ends_at: ages[at], parted: min(at, ages.size - at) })
  }

  // Ages that are spread out leave a few gaps by chance, and heeding those slows the search.
  empty_years = gaps.map(gap => gap.years).filter(years => years >= wide_gap).sum()
  if 2 * empty_years < range { gaps.clear() }

  gaps.sort_by(gap => -gap.years * gap.parted)
  gaps.truncate(most_generations - 1)
  roster.map(swimmer => gaps.count(gap => swimmer.age >= gap.ends_at))
}

// Two lineups have the same mix if they have as many swimmers as each other from each generation.
pub const mixes = 35
pub type Mix = u8 where it < mixes

// The mixes are numbered by how many of the four are past the first generation, then by how many of
// those are past the second, and then the third. Each table counts the mixes that come earlier.
pub fn mix(generation_of: [Generation], lineup: Lineup) -> Mix {
  first = lineup.count(swimmer => generation_of[swimmer] > 0)
  second = lineup.count(swimmer => generation_of[swimmer] > 1)
  third = lineup.count(swimmer => generation_of[swimmer] > 2)
  u8([0, 1, 4, 10, 20][first] + [0, 1, 3, 6, 10][second] + third)
}
