// Lists the lineups that the search chooses among. Four swimmers have the same age sum and
// category whoever swims what, so only their fastest order is worth keeping, of those that have
// the named swimmers in their places.
//
// The search groups the candidates in four ways:
// - A division is all that a team asks of its four swimmers: a bracket, any category and any names.
//   Teams that ask the same share a division, and each candidate is listed for one division.
// - A mix is how many of the four are from each generation (generations.stet). It doesn't depend on
//   the division.
// - A kind is a division, a mix and a number of men. Each candidate always has the same kind, and
//   a quota on lineups counts all those of a kind alike.
// - A class is the kinds of one division that a branch's quotas all count alike (relaxation.stet).
//   Each division starts as one class, and a new quota may divide it.
import ./generations { Generation, Mix, mixes }
import ./relay {
  Division, Lineup, Swimmer, age_sum, category_of, head_count, lineup_time, all_different, can_swim,
  hundredths, is_drawn_from, is_legal, years, Named, are_in_place, follows, includes,
}

// `division` is a position in the list of divisions, `men` is how many of the four are men, and
// `mix` says which generations they're from. A large roster has millions of these, so the fields
// are narrow.
pub data Candidate { lineup: Lineup, time: u32, division: u16, men: u8 = 0, mix: Mix = 0 }

pub data Kind { division: Int, mix: Int, men: Int }

const kinds_in_mix = 5
pub const kinds_in_division = mixes * kinds_in_mix

// A position in `all_kinds`.
pub fn Candidate.kind(self) -> u32 {
  u32(@division) * kinds_in_division + u32(@mix) * kinds_in_mix + @men
}

pub fn all_kinds(divisions: Size) -> List<Kind> {
  List.filled_by(divisions * kinds_in_division, at => Kind {
    division: at / kinds_in_division,
    mix: at / kinds_in_mix % mixes,
    men: at % kinds_in_mix,
  })
}

pub fn Candidate.has(self, swimmer: u32) -> Bool {
  @lineup[0] == swimmer or @lineup[1] == swimmer or @lineup[2] == swimmer or @lineup[3] == swimmer
}

pub fn Candidate.overlaps(self, other: Candidate) -> Bool {
  @lineup.any(swimmer => other.has(swimmer))
}

// The candidate keeps the rules, and has the right time.
pub spec fn Candidate.is_right(self, roster: [Swimmer], divisions: [Division]) -> Bool {
  @division < divisions.size
    and is_legal(roster, divisions[@division], @lineup)
    and @time == hundredths(roster, @lineup)
}

// A plan loses nothing by taking the candidate in place of this lineup.
pub spec fn Candidate.stands_for(self, roster: [Swimmer], division: Int, lineup: Lineup) -> Bool {
  @division == division and is_drawn_from(@lineup, lineup) and @time <= hundredths(roster, lineup)
}

pub spec fn covers(pool: [Candidate], roster: [Swimmer], division: Int, lineup: Lineup) -> Bool {
  any candidate in pool { candidate.stands_for(roster, division, lineup) }
}

// Returns a candidate for every four swimmers who can cover the strokes, in each division they fit.
pub fn list(
  roster: [Swimmer],
  generation_of: [Generation],
  divisions: [Division],
) -> List<Candidate> {
  claim every candidate in result { candidate.is_right(roster, divisions) }
  claim every at, division in divisions {
    every lineup: Lineup {
      if is_legal(roster, division, lineup) { covers(result, roster, at, lineup) }
    }
  }

  var found = List<Candidate>()
  size = u32(roster.size)
  for d in 0..size {
    // Each loop has covered the quartets that come before its position.
    invariant is_complete_below(found, roster, divisions, 0, 0, 0, d)

    for c in 0..d {
      // The prover can find this one, but it's a link in the same chain.
      invariant is_complete_below(found, roster, divisions, 0, 0, c, d)

      for b in 0..c {
        // So is this one.
        invariant is_complete_below(found, roster, divisions, 0, b, c, d)

        for a in 0..b {
          invariant is_complete_below(found, roster, divisions, a, b, c, d)

          add_quartet(edit found, roster, generation_of, divisions, [a, b, c, d])
        }
      }
    }
  }

  found
}

// The pool is right, and covers each lineup whose swimmers `list` reaches before a, b, c and d.
spec fn is_complete_below(
  pool: [Candidate],
  roster: [Swimmer],
  divisions: [Division],
  a: Int,
  b: Int,
  c: Int,
  d: Int,
) -> Bool {
  (every candidate in pool { candidate.is_right(roster, divisions) })
    and every at, division in divisions {
      every lineup: Lineup {
        if is_legal(roster, division, lineup) and comes_before(in_order(lineup), a, b, c, d) {
          covers(pool, roster, at, lineup)
        }
      }
    }
}

spec fn comes_before(quartet: Lineup, a: Int, b: Int, c: Int, d: Int) -> Bool {
  [w, x, y, z] = quartet
  z < d or (z == d and (y < c or (y == c and (x < b or (x == b and w < a)))))
}

// The same swimmers, in the roster's order.
spec fn in_order(lineup: Lineup) -> Lineup {
  opaque

  claim is_drawn_from(result, lineup) and is_drawn_from(lineup, result)
  claim if all_different(lineup) { result[0] < result[1] < result[2] < result[3] }

  [a, b, c, d] = lineup
  inner = (max(min(a, b), min(c, d)), min(max(a, b), max(c, d)))
  [
    min(min(a, b), min(c, d)),
    min(inner.0, inner.1),
    max(inner.0, inner.1),
    max(max(a, b), max(c, d)),
  ]
}

fn add_quartet(
  edit found: List<Candidate>,
  roster: [Swimmer],
  generation_of: [Generation],
  divisions: [Division],
  quartet: Lineup,
) {
  proved require all_different(quartet)
  claim (old found).is_prefix_of(found)
  claim every at in old found.size..found.size { found[at].is_right(roster, divisions) }
  claim every at, division in divisions {
    every lineup: Lineup {
      if is_legal(roster, division, lineup) and is_drawn_from(lineup, quartet) {
        covers(found, roster, at, lineup)
      }
    }
  }

  ages = age_sum(roster, quartet)
  category = category_of(roster, quartet)
  for at, division in divisions {
    if division.takes(ages, category) and includes(quartet, division.named) {
      (lineup, time) = fastest_order(roster, quartet, division.named) else continue
      men = u8(head_count(roster, quartet, :male))
      mix = generations.mix(generation_of, quartet)
      found.push(Candidate { lineup, time: u32(time), division: u16(at), men, mix })
    }
  }
}

// Returns none if these four can't cover all the strokes, with the named swimmers in their places.
fn fastest_order(roster: [Swimmer], quartet: Lineup, named: Named) -> (Lineup, Int)? {
  proved require all_different(quartet)
  claim if result is some((lineup, time)) {
    can_swim(roster, lineup)
      and is_drawn_from(lineup, quartet)
      and are_in_place(named, lineup)
      and time == hundredths(roster, lineup)
  }

  claim every rival: Lineup {
    if can_swim(roster, rival) and is_drawn_from(rival, quartet) and are_in_place(named, rival) {
      result is some((_, time)) and time <= hundredths(roster, rival)
    }
  } by {
    is_among_the_orders(quartet, rival)
  }

  var best: (Lineup, Int)? = none
  for at, order in orders {
    invariant every tried in 0..at {
      rival = arranged(quartet, orders[tried])
      if can_swim(roster, rival) and are_in_place(named, rival) {
        best is some((_, time)) and time <= hundredths(roster, rival)
      }
    }

    lineup = arranged(quartet, order)
    time = lineup_time(roster, lineup) else continue
    if best is some((_, fastest)) and fastest <= time { continue }
    if follows(lineup, named) { best = (lineup, time) }
  }

  best
}

inline fn arranged(quartet: Lineup, order: [u8; 4]) -> Lineup {
  [quartet[order[0]], quartet[order[1]], quartet[order[2]], quartet[order[3]]]
}

proof fn is_among_the_orders(quartet: Lineup, lineup: Lineup) {
  require all_different(lineup), is_drawn_from(lineup, quartet)
  claim any at in 0..24 { arranged(quartet, orders[at]) == lineup }
}

const orders: [[u8; 4]; 24] = [
  [0, 1, 2, 3],
  [0, 1, 3, 2],
  [0, 2, 1, 3],
  [0, 2, 3, 1],
  [0, 3, 1, 2],
  [0, 3, 2, 1],
  [1, 0, 2, 3],
  [1, 0, 3, 2],
  [1, 2, 0, 3],
  [1, 2, 3, 0],
  [1, 3, 0, 2],
  [1, 3, 2, 0],
  [2, 0, 1, 3],
  [2, 0, 3, 1],
  [2, 1, 0, 3],
  [2, 1, 3, 0],
  [2, 3, 0, 1],
  [2, 3, 1, 0],
  [3, 0, 1, 2],
  [3, 0, 2, 1],
  [3, 1, 0, 2],
  [3, 1, 2, 0],
  [3, 2, 0, 1],
  [3, 2, 1, 0],
]
