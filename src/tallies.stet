// Lists the counts that the guide may put a quota on. Each is a whole number in any plan, so a
// blend in which it isn't can be split in two.
import ./candidates { Kind, all_kinds }
import ./generations { Generation, mixes }
import ./quota { Tally }
import ./relay { Division, Swimmer }

// If two questions look equally good, the order of this list decides between them.
pub fn list(roster: [Swimmer], generation_of: [Generation], divisions: [Division]) -> List<Tally> {
  age_tallies(roster) + pair_tallies(divisions) + mix_tallies(generation_of, divisions)
}

// Counts the swimmers who are over each age.
fn age_tallies(roster: [Swimmer]) -> List<Tally> {
  var tallies = List<Tally>()
  for swimmer in roster {
    tallies.push_unique(:swimmers(roster.map(other => other.age > swimmer.age)))
  }

  tallies
}

// Pairs are counted below at most this many of the gaps between brackets. With more, ordinary clubs
// spend too long on questions that settle nothing.
const most_bracket_gaps = 3

// Teams that may choose take men in pairs, but a blend can take any number. If the men don't come
// out even, no question about one swimmer shows it, so the pairs are counted.
//
// The same goes for the teams in the lower brackets, if those are too far from the higher ones to
// trade swimmers. So pairs are also counted below the widest gaps between the brackets.
fn pair_tallies(divisions: [Division]) -> List<Tally> {
  choosing = divisions.filter(division => division.category == :choose)
  starts = choosing.map(division => division.bracket.lowest).sorted()
  last = starts.last() else return []

  var tallies: List<Tally> = [pairs_up_to(last, divisions)]
  gaps = List.filled_by(starts.size - 1, at => (starts[at], starts[at + 1]))
  widest_first = gaps.sorted_by(((below, above)) => below - above)
  for (below, _) in widest_first.first_items(most_bracket_gaps) {
    tallies.push_unique(pairs_up_to(below, divisions))
  }

  tallies
}

// Counts the pairs of men on the teams that may choose, if their brackets start at `start` or
// below.
fn pairs_up_to(start: Int, divisions: [Division]) -> Tally {
  count_pairs(all_kinds(divisions.size), kind => {
    division = divisions[kind.division]
    division.category == :choose and division.bracket.lowest <= start
  })
}

// If ages come in bunches, a bracket may take just a few mixes of them, such as four swimmers of
// 30, or three who are younger and one of 70. A blend can fill a team and a half with one mix, or
// give its teams an odd number of men, and whoever is ruled out, it does the same with someone
// else. So each division's lineups of each mix are counted, and so are their pairs of men if it may
// choose.
fn mix_tallies(generation_of: [Generation], divisions: [Division]) -> List<Tally> {
  if generation_of.all(generation => generation == 0) { return [] }

  kinds = all_kinds(divisions.size)
  var tallies = List<Tally>()
  for at, division in divisions {
    for mix in 0..mixes {
      tallies.push(count_lineups(kinds, kind => kind.division == at and kind.mix == mix))
      if division.category == :choose {
        tallies.push(count_pairs(kinds, kind => kind.division == at and kind.mix == mix))
      }
    }
  }

  tallies
}

fn count_lineups(kinds: [Kind], is_counted: fn(Kind) -> Bool) -> Tally {
  :lineups(kinds.map(kind => if is_counted(kind) { 1 } else { 0 }))
}

fn count_pairs(kinds: [Kind], is_counted: fn(Kind) -> Bool) -> Tally {
  :lineups(kinds.map(kind => if is_counted(kind) { kind.men / 2 } else { 0 }))
}
