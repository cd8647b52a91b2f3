// What the coach does by hand: types up her files, and checks the printout against them. Like the
// model, it calls none of the program's code.
import random
import ./model
import ./relay { Lineup, Sex, Swimmer, Team }

const strokes: List<Text> = ["Backstroke", "Breaststroke", "Butterfly", "Freestyle"]
const stroke_columns: List<Text> = ["back", "breast", "fly", "free"]

// The seed decides the order of the columns, and how each heading, time and sex is written.
pub fn roster_sheet(seed: u64, roster: [Swimmer]) -> Text {
  var rng = random.new(seed), order: List<Int> = [0, 1, 2, 3, 4, 5, 6]
  rng.shuffle(edit order)

  var rows = List<List<Text>>()
  rows.push(typed_headings(edit rng, ["name", "age", "back", "breast", "fly", "free", "sex"]))
  for swimmer in roster {
    var cells: List<Text> = [swimmer.name, "{swimmer.age}"]
    for time in swimmer.times { cells.push(typed(time, rng.below(3))) }
    ways = spellings(swimmer)
    cells.push(ways[rng.below(ways.size)])
    rows.push(cells)
  }

  rows.map(cells => order.map(at => copy cells[at]).join(",")).join("\n")
}

// A stroke may be spelled out as on a card. Any heading may be in capitals, have a wide letter, or
// come with spaces and things that can't be seen.
fn typed_headings(edit rng: random.Rng, columns: [Str]) -> List<Text> {
  extras: List<Text> = ["", "", " ", "\u{a0}", "\u{200b}", "\u{200e}", "\u{feff}", "\u{9d}"]
  var headings = List<Text>()
  for column in columns {
    var word: Text = column
    if stroke_columns.find(word) is some(at) and rng.below(2) == 0 { word = strokes[at] }
    word = [word, word.upper_ascii(), word.replace("e", "\u{ff45}")][rng.below(3)]
    headings.push(extras[rng.below(extras.size)] + word + extras[rng.below(extras.size)])
  }

  headings
}

fn typed(entry: Int?, style: Int) -> Text {
  time = entry else return ["", "-", "NT"][style]
  match style {
    0 => "{time / 100}.{(time % 100).zero_pad(2)}"
    1 if time % 10 == 0 => "{time / 100}.{time % 100 / 10}"
    else => written(time)
  }
}

// If a column would be all blank, the seed decides whether it's there. It also decides the order of
// the strokes' columns, how the headings are written, and which names are typed in capitals.
pub fn teams_sheet(seed: u64, roster: [Swimmer], teams: [Team]) -> Text {
  var rng = random.new(seed), columns = List<Int>()
  for stroke in 0..4 {
    is_used = teams.any(team => team.named[stroke] is not none)
    if is_used or rng.below(3) == 0 { columns.insert(rng.below(columns.size + 1), stroke) }
  }

  has_column = seed % 2 == 0 or teams.any(team => team.category is not none)
  var headings: List<Str> = ["team", "lowest", "highest"]
  if has_column { headings.push("category") }
  for stroke in columns { headings.push(stroke_columns[stroke]) }

  var sheet = typed_headings(edit rng, headings).join(",")
  for team in teams {
    sheet.add("\n{team.name},{team.bracket.lowest},{team.bracket.highest}")
    if has_column { sheet.add(",{team.category?.name else ""}") }
    for stroke in columns {
      name: Text = if team.named[stroke] is some(at) { roster[at].name } else { "" }
      sheet.add(",{if rng.below(2) == 0 { name.upper_ascii() } else { name }}")
    }
  }

  sheet
}

// Returns the total time, and fails the test if the printed plan breaks a rule or any word on the
// page is wrong. Plans may tie, so the printout only gets to choose who swims where.
pub fn checked_total(roster: [Swimmer], teams: [Team], printout: Str) -> Int {
  lines = printout.lines().map(line => line.words().list().join(" "))
  plan = List.filled_by(teams.size, at => named_lineup(roster, lines[7 * at + 1..]))
  total = model.checked_total(roster, teams, plan)

  var expected = List<Text>()
  shows_sex = teams.any(team => team.category is not none)
  for at, team in teams {
    expected.append(entry_card(roster, team, plan[at], shows_sex))
  }

  expect lines == expected + ["Total time: {written(total)}"]
  total
}

fn named_lineup(roster: [Swimmer], lines: [Text]) -> Lineup {
  var lineup: Lineup = [0; 4]
  for stroke in 0..4 {
    name = lines[stroke].words().get(1) else panic("a stroke has no swimmer")
    at = roster.find_where(swimmer => swimmer.name == name) else panic("{name} isn't in the club")
    lineup[stroke] = u32(at)
  }

  lineup
}

fn entry_card(roster: [Swimmer], team: Team, lineup: Lineup, shows_sex: Bool) -> List<Text> {
  men = lineup.count(at => roster[at].sex == :male)
  chosen = if men == 4 { "men" } else if men == 0 { "women" } else { "mixed" }
  var lines: List<Text> = [heading(team, chosen)], ages = 0, total = 0
  for stroke, at in lineup {
    swimmer = roster[at]
    time = swimmer.times[stroke] else panic("the model has checked the plan")
    sex: Text = if shows_sex { " {spellings(swimmer)[0]}" } else { "" }
    lines.push("{strokes[stroke]} {swimmer.name}{sex} {swimmer.age} {written(time)}")
    ages += swimmer.age
    total += time
  }

  lines + ["Together {ages} {written(total)}", ""]
}

// Why teams that can't all be filled can't be: the first of the simple reasons that's true.
pub fn reason(roster: [Swimmer], teams: [Team]) -> Text {
  seats = strokes.size * teams.size
  if seats > roster.size {
    return "it takes {seats} swimmers, and the roster has {roster.size}"
  }

  sexes = [(Sex.male, "man", "men"), (Sex.female, "woman", "women")]
  for (sex, _, plural) in sexes {
    var needed = 0
    for team in teams {
      category = team.category else continue
      if category.name == plural { needed += 4 }
      if category == :mixed { needed += 2 }
    }

    listed = roster.filter(swimmer => swimmer.sex == sex).size
    if needed > listed {
      return "it takes {needed} {plural}, and the roster has {listed}"
    }
  }

  for stroke, title in strokes {
    able = roster.filter_map(swimmer => swimmer.times[stroke]).size
    if able >= teams.size { continue }
    needed = if teams.size == 1 { "1 swimmer" } else { "{teams.size} swimmers" }
    return "it takes {needed} with a {title.lower_ascii()} time, and the roster has {able}"
  }

  for (sex, singular, plural) in sexes {
    count = teams.count(team => team.category is some(category) and category.name == plural)
    for stroke, title in strokes {
      able =
        roster.filter(swimmer => swimmer.sex == sex).filter_map(each => each.times[stroke]).size
      if able >= count { continue }
      needed = "{count} {if count == 1 { singular } else { plural }}"
      return "it takes {needed} with a {title.lower_ascii()} time, and the roster has {able}"
    }
  }

  if broken_promise(roster, teams) is some(why) { return why }
  team = teams.first_where(team => model.lowest_total(roster, [copy team]) is none)
    else return "each could be on its own, but not all at once"

  no_four = "no four swimmers can cover the strokes for {heading(team, "men, women or mixed")}"
  if model.lowest_total(roster, [Team { ..team, named: [none; 4] }]) is none { return no_four }

  var legs = List<Text>()
  for stroke, title in strokes {
    if team.named[stroke] is some(at) { legs.push("{roster[at].name} on {title.lower_ascii()}") }
  }

  "{no_four} with {legs.join(" and ")}"
}

// A name that can't be followed, whoever else swims.
fn broken_promise(roster: [Swimmer], teams: [Team]) -> Text? {
  var places = Map<u32, Text>(), twice = List<Text>()
  for team in teams {
    for stroke, title in strokes {
      at = team.named[stroke] else continue
      place = "{title.lower_ascii()} on {team.name}"
      is_named = "{roster[at].name} is named for"
      if roster[at].times[stroke] is none { return "{is_named} {place}, but has no time for it" }
      if places.get(at) is some(first) { twice.push("{is_named} both {first} and {place}") }
      places[at] = place
    }
  }

  twice.first()
}

fn heading(team: Team, if_choose: Str) -> Text {
  bracket = "age sum {team.bracket.lowest} to {team.bracket.highest}"
  category = team.category else return "{team.name} ({bracket})"
  "{team.name} ({if category == :choose { if_choose } else { category.name }}, {bracket})"
}

// The ways to type a swimmer's sex. The first is how it's printed.
fn spellings(swimmer: Swimmer) -> List<Text> {
  match swimmer.sex {
    some(:male) => ["M", "m", "male", "MALE"]
    some(:female) => ["F", "f", "female", "Female"]
    some(:neither) => ["X", "x"]
    none => ["", "?", "M"]
  }
}

fn written(time: Int) -> Text {
  fraction = (time % 100).zero_pad(2)
  if time < 6000 { return "{time / 100}.{fraction}" }
  "{time / 6000}:{(time % 6000 / 100).zero_pad(2)}.{fraction}"
}
