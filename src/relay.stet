// Swimmers, teams and the rules of a medley relay.
import ./clock { Time }

// The strokes, in the order in which they're swum. An array of four has an item for each.
pub table Stroke | title: Str {
  back           | "Backstroke"
  breast         | "Breaststroke"
  fly            | "Butterfly"
  free           | "Freestyle"
}

pub const max_age = 150
pub type Age = Int where 0 <= it <= max_age

pub data Swimmer { name: Text, age: Age, times: [Time?; 4] }

// The lowest and highest sums of ages that a team may have.
pub data Bracket { lowest: Int, highest: Int }

pub data Team { name: Text, bracket: Bracket }
