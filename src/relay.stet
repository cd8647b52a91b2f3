// Swimmers, teams and the rules of a medley relay.
import ./clock { Time }

// The strokes, in the order in which they're swum. An array of four has an item for each.
pub table Stroke | title: Str {
  back           | "Backstroke"
  breast         | "Breaststroke"
  fly            | "Butterfly"
  free           | "Freestyle"
}

pub const max_age = 150
pub type Age = Int where 0 <= it <= max_age

pub data Swimmer { name: Text, age: Age, times: [Time?; 4] }

// The lowest and highest sums of ages that a team may have.
pub data Bracket { lowest: Int, highest: Int }

pub data Team { name: Text, bracket: Bracket }

// Who swims each stroke, by their positions in the roster. A plan has a lineup for each team.
pub type Lineup = [u32; 4]

pub fn age_sum(roster: [Swimmer], lineup: Lineup) -> Int {
  roster[lineup[0]].age + roster[lineup[1]].age + roster[lineup[2]].age + roster[lineup[3]].age
}

// Returns none if someone has no time for the stroke that they're given.
pub fn lineup_time(roster: [Swimmer], lineup: Lineup) -> Int? {
  back = try roster[lineup[0]].times[0]
  breast = try roster[lineup[1]].times[1]
  fly = try roster[lineup[2]].times[2]
  free = try roster[lineup[3]].times[3]
  back + breast + fly + free
}
