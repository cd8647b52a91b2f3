// Lists the lineups that the search chooses among. Four swimmers have the same age sum whoever
// swims what, so only their fastest order is worth keeping.
import ./relay { Bracket, Lineup, Swimmer, age_sum, lineup_time }

// `bracket` is a position in the list of brackets. A large roster has millions of these, so the
// fields are narrow.
pub data Candidate { lineup: Lineup, time: u32, bracket: u32 }

pub fn Candidate.has(self, swimmer: u32) -> Bool {
  @lineup[0] == swimmer or @lineup[1] == swimmer or @lineup[2] == swimmer or @lineup[3] == swimmer
}

pub fn Candidate.overlaps(self, other: Candidate) -> Bool {
  @lineup.any(swimmer => other.has(swimmer))
}

// Returns a candidate for every four swimmers who can cover the strokes, in each bracket they fit.
pub fn list(roster: [Swimmer], brackets: [Bracket]) -> List<Candidate> {
  var found = List<Candidate>()
  size = u32(roster.size)
  for d in 0..size {
    for c in 0..d {
      for b in 0..c {
        for a in 0..b { add_quartet(edit found, roster, brackets, [a, b, c, d]) }
      }
    }
  }

  found
}

fn add_quartet(
  edit found: List<Candidate>,
  roster: [Swimmer],
  brackets: [Bracket],
  quartet: Lineup,
) {
  ages = age_sum(roster, quartet)
  for at, bracket in brackets {
    if bracket.lowest <= ages <= bracket.highest {
      (lineup, time) = fastest_order(roster, quartet) else return
      found.push(Candidate { lineup, time: u32(time), bracket: u32(at) })
    }
  }
}

// Returns none if these four can't cover all the strokes.
fn fastest_order(roster: [Swimmer], quartet: Lineup) -> (Lineup, Int)? {
  var best: (Lineup, Int)? = none
  for order in orders {
    lineup = [quartet[order[0]], quartet[order[1]], quartet[order[2]], quartet[order[3]]]
    time = lineup_time(roster, lineup) else continue
    if best is some((_, fastest)) and fastest <= time { continue }
    best = (lineup, time)
  }

  best
}

const orders: [[u8; 4]; 24] = [
  [0, 1, 2, 3],
  [0, 1, 3, 2],
  [0, 2, 1, 3],
  [0, 2, 3, 1],
  [0, 3, 1, 2],
  [0, 3, 2, 1],
  [1, 0, 2, 3],
  [1, 0, 3, 2],
  [1, 2, 0, 3],
  [1, 2, 3, 0],
  [1, 3, 0, 2],
  [1, 3, 2, 0],
  [2, 0, 1, 3],
  [2, 0, 3, 1],
  [2, 1, 0, 3],
  [2, 1, 3, 0],
  [2, 3, 0, 1],
  [2, 3, 1, 0],
  [3, 0, 1, 2],
  [3, 0, 2, 1],
  [3, 1, 0, 2],
  [3, 1, 2, 0],
  [3, 2, 0, 1],
  [3, 2, 1, 0],
]
