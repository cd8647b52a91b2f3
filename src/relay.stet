// Swimmers, teams and the rules of a medley relay.
import ./clock { Time }

part proofs/relay

// The strokes, in the order in which they're swum. An array of four has an item for each.
pub table Stroke | title: Str {
  back           | "Backstroke"
  breast         | "Breaststroke"
  fly            | "Butterfly"
  free           | "Freestyle"
}

pub const max_age = 150
pub type Age = Int where 0 <= it <= max_age

pub table Sex | letter: Str {
  male        | "M"
  female      | "F"
  neither     | "X"
}

// Sexes are only known if some team has a category.
pub data Swimmer { name: Text, age: Age, times: [Time?; 4], sex: Sex? = none }

// The lowest and highest sums of ages that a team may have.
pub data Bracket { lowest: Int, highest: Int }

// `choose` is any one of the others.
pub type Category = men | women | mixed | choose

// Who has to swim each stroke, by their positions in the roster. None leaves the place open.
pub type Named = [u32?; 4]

pub const all_open: Named = [none; 4]

// A team with no category takes any four swimmers.
pub data Team { name: Text, bracket: Bracket, category: Category? = none, named: Named = all_open }

pub fn has_categories(teams: [Team]) -> Bool { teams.any(team => team.category is not none) }

// All that a team asks of its four swimmers.
pub data Division { bracket: Bracket, category: Category? = none, named: Named = all_open }

pub fn Team.division(self) -> Division {
  Division { bracket: @bracket, category: @category, named: @named }
}

// Who swims each stroke, by their positions in the roster. A plan has a lineup for each team.
pub type Lineup = [u32; 4]

pub fn age_sum(roster: [Swimmer], lineup: Lineup) -> Int {
  claim result == years(roster, lineup)

  roster[lineup[0]].age + roster[lineup[1]].age + roster[lineup[2]].age + roster[lineup[3]].age
}

// Returns none if someone has no time for the stroke that they're given.
pub fn lineup_time(roster: [Swimmer], lineup: Lineup) -> Int? {
  claim if all_different(lineup) { (result is not none) == can_swim(roster, lineup) }
  claim if result is some(time) { time == hundredths(roster, lineup) }

  back = try roster[lineup[0]].times[0]
  breast = try roster[lineup[1]].times[1]
  fly = try roster[lineup[2]].times[2]
  free = try roster[lineup[3]].times[3]
  back + breast + fly + free
}

pub fn head_count(roster: [Swimmer], lineup: Lineup, sex: Sex) -> Int {
  claim result == of_sex(roster, lineup, sex)

  lineup.count(swimmer => roster[swimmer].sex == sex)
}

// Returns the one of men, women and mixed that these four can be entered as, if any.
pub fn category_of(roster: [Swimmer], lineup: Lineup) -> Category? {
  claim (result is not none) == suits(roster, :choose, lineup)
  claim if result is some(category) { category != :choose and suits(roster, category, lineup) }

  match (head_count(roster, lineup, :male), head_count(roster, lineup, :female)) {
    (4, 0) => :men
    (0, 4) => :women
    (2, 2) => :mixed
    else => none
  }
}

// Whether it takes four swimmers who have this age sum, and can be entered in this category.
pub fn Division.takes(self, ages: Int, category: Category?) -> Bool {
  @bracket.lowest <= ages <= @bracket.highest and match @category {
    none => true
    some(:choose) => category is not none
    some(wanted) => category == wanted
  }
}

// Whether these four include everyone who's named, on any strokes.
pub fn includes(quartet: Lineup, named: Named) -> Bool {
  named.all(place => if place is some(swimmer) { quartet.has(swimmer) } else { true })
}

// Whether everyone who's named has the stroke that they're named for.
pub fn follows(lineup: Lineup, named: Named) -> Bool {
  claim result == are_in_place(named, lineup)

  for stroke, place in named {
    if place is some(swimmer) and lineup[stroke] != swimmer { return false }
  }

  true
}

// The rules, as the proofs state them.

// Every team has a legal lineup, and nobody is on two teams.
pub spec fn keeps_the_rules(roster: [Swimmer], teams: [Team], plan: [Lineup]) -> Bool {
  plan.size == teams.size
    and (every at, lineup in plan { is_legal(roster, teams[at].division(), lineup) })
    and every later in 0..plan.size {
      every earlier in 0..later { not share_a_swimmer(plan[earlier], plan[later]) }
    }
}

pub spec fn can_be_filled(roster: [Swimmer], teams: [Team]) -> Bool {
  any plan: List<Lineup> { keeps_the_rules(roster, teams, plan) }
}

pub spec fn is_best(roster: [Swimmer], teams: [Team], plan: [Lineup]) -> Bool {
  keeps_the_rules(roster, teams, plan) and every rival: List<Lineup> {
    if keeps_the_rules(roster, teams, rival) {
      total_time(roster, plan) <= total_time(roster, rival)
    }
  }
}

pub spec fn total_time(roster: [Swimmer], plan: [Lineup]) -> Int {
  plan.sum(lineup => hundredths(roster, lineup))
}

pub spec fn with_a_time(roster: [Swimmer], stroke: Stroke) -> Int {
  roster.count(swimmer => swimmer.times[Int(stroke)] is not none)
}

// Four different swimmers of the roster, each with a time for the stroke that they're given.
pub spec fn can_swim(roster: [Swimmer], lineup: Lineup) -> Bool {
  all_different(lineup) and every stroke in 0..4 {
    lineup[stroke] < roster.size and roster[lineup[stroke]].times[stroke] is not none
  }
}

pub spec fn all_different(lineup: Lineup) -> Bool {
  [a, b, c, d] = lineup
  a != b and a != c and a != d and b != c and b != d and c != d
}

pub spec fn is_legal(roster: [Swimmer], division: Division, lineup: Lineup) -> Bool {
  can_swim(roster, lineup)
    and are_in_place(division.named, lineup)
    and division.bracket.lowest <= years(roster, lineup) <= division.bracket.highest
    and if division.category is some(category) { suits(roster, category, lineup) }
}

pub spec fn are_in_place(named: Named, lineup: Lineup) -> Bool {
  every stroke in 0..4 { named[stroke] is none or named[stroke] == lineup[stroke] }
}

pub spec fn suits(roster: [Swimmer], category: Category, lineup: Lineup) -> Bool {
  men = of_sex(roster, lineup, :male)
  women = of_sex(roster, lineup, :female)
  match category {
    :men => men == 4
    :women => women == 4
    :mixed => men == 2 and women == 2
    :choose => men == 4 or women == 4 or (men == 2 and women == 2)
  }
}

// How many of the four are of this sex.
pub spec fn of_sex(roster: [Swimmer], lineup: Lineup, sex: Sex) -> Int {
  [a, b, c, d] = lineup
  one_if(roster, a, sex) + one_if(roster, b, sex) + one_if(roster, c, sex) + one_if(roster, d, sex)
}

pub spec fn one_if(roster: [Swimmer], swimmer: u32, sex: Sex) -> Int {
  if swimmer < roster.size and roster[swimmer].sex == sex { 1 } else { 0 }
}

pub spec fn years(roster: [Swimmer], lineup: Lineup) -> Int {
  [a, b, c, d] = lineup
  age_of(roster, a) + age_of(roster, b) + age_of(roster, c) + age_of(roster, d)
}

pub spec fn hundredths(roster: [Swimmer], lineup: Lineup) -> Int {
  [a, b, c, d] = lineup
  leg(roster, a, 0) + leg(roster, b, 1) + leg(roster, c, 2) + leg(roster, d, 3)
}

// A spec needs a value for every input. These two only give 0 where `can_swim` is false.
pub spec fn age_of(roster: [Swimmer], swimmer: u32) -> Int {
  if swimmer < roster.size { roster[swimmer].age } else { 0 }
}

pub spec fn leg(roster: [Swimmer], swimmer: u32, stroke: Int) -> Int {
  if swimmer < roster.size and 0 <= stroke < 4 { roster[swimmer].times[stroke] else 0 } else { 0 }
}

pub spec fn swims_in(swimmer: Int, lineup: Lineup) -> Bool {
  lineup[0] == swimmer or lineup[1] == swimmer or lineup[2] == swimmer or lineup[3] == swimmer
}

// Whether everyone in `lineup` is in `other` too.
pub spec fn is_drawn_from(lineup: Lineup, other: Lineup) -> Bool {
  [a, b, c, d] = lineup
  swims_in(a, other) and swims_in(b, other) and swims_in(c, other) and swims_in(d, other)
}

pub spec fn share_a_swimmer(lineup: Lineup, other: Lineup) -> Bool {
  [a, b, c, d] = lineup
  swims_in(a, other) or swims_in(b, other) or swims_in(c, other) or swims_in(d, other)
}
