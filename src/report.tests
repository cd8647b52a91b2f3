import ./coach
import ./model { lowest_total, random_club, random_club_with_categories, swimmer, team }
import ./relay { Named, Sex }
import ./search

// A club of 30-year-olds, of whom only `able` have a time for the stroke.
fn club_short_of(stroke: Stroke, size: Size, able: Int) -> List<Swimmer> {
  List.filled_by(size, at => {
    var member = swimmer(30, [1, 1, 1, 1])
    if at >= able { member.times[Int(stroke)] = none }
    member
  })
}

test "a stroke is blamed if it's one swimmer short, and not if it has just enough" {
  stroke = each(Stroke.all)
  teams = [team(0, 600, "A"), team(121, 159, "B")]
  expect reason(club_short_of(stroke, 8, 1), teams)
    == "it takes 2 swimmers with a {stroke.title.lower_ascii()} time, and the roster has 1"
  expect reason(club_short_of(stroke, 8, 2), teams)
    == "no four swimmers can cover the strokes for B (age sum 121 to 159)"
}

test "the roster is blamed if it's one swimmer short, and not if it has just enough" {
  teams = [team(0, 119, "A"), team(0, 600, "B")]
  expect reason(club_short_of(:fly, 7, 7), teams) == "it takes 8 swimmers, and the roster has 7"
  expect reason(club_short_of(:fly, 8, 8), teams)
    == "no four swimmers can cover the strokes for A (age sum 0 to 119)"
}

test "the cards give each category and sex, on clubs that need every heading" {
  set_time_limit(120s)
  var headings = Set<(Category?, Text)>()
  for seed in 0..200 {
    (roster, teams) = random_club_with_categories(u64(seed), 9, 2)
    plan = search.best_plan(roster, teams) else continue
    printout = lineups(roster, teams, plan)
    expect coach.checked_total(roster, teams, printout) == model.checked_total(roster, teams, plan)
    _ = headings.add((teams[1].category, printout.lines()[7].first_bytes(7)))
  }

  // There's one for each of men, women, mixed and no category, and three for `choose`.
  expect headings.size == 7
}

// `sexes` has a letter for each swimmer. They're all 30, and swim every stroke.
fn club_of(sexes: Str) -> List<Swimmer> {
  sexes.char_list().map(letter => {
    sex = Sex.all.first_where(each => each.letter == "{letter}") else panic("that's not a sex")
    swimmer(30, [1, 1, 1, 1], sex: sex)
  })
}

fn teams_in(categories: [Category?]) -> List<Team> {
  categories.map(category => team(0, 600, "A", category))
}

test "too few men are blamed before too few women, and only the seats that need them count" {
  teams = teams_in([:women, :mixed, :choose, none, :men])
  others = "X".repeat(10)
  expect reason(club_of("MMMMMFFFF{others}"), teams)
    == "it takes 20 swimmers, and the roster has 19"
  expect reason(club_of("MMMMMFFFFF{others}"), teams) == "it takes 6 men, and the roster has 5"
  expect reason(club_of("MMMMMMFFFFF{others}"), teams) == "it takes 6 women, and the roster has 5"
  expect reason(club_of("MMMMMMFFFFFF{others}"), teams)
    == "each could be on its own, but not all at once"
}

test "a stroke is blamed for everyone, then for the men, and then for the women" {
  var roster = club_of("MMMMFFFFX")
  teams = teams_in([:women, :men])
  for edit woman in roster[4..8] { woman.times = [1, none, none, 1] }
  expect reason(roster, teams) == "it takes 1 woman with a breaststroke time, and the roster has 0"

  for edit man in roster[..4] { man.times[3] = none }
  expect reason(roster, teams) == "it takes 1 man with a freestyle time, and the roster has 0"

  for edit man in roster[..4] { man.times[2] = none }
  expect reason(roster, teams) == "it takes 2 swimmers with a butterfly time, and the roster has 1"

  roster[0].sex = :neither
  expect reason(roster, teams) == "it takes 4 men, and the roster has 3"
}

test "a team that no four swimmers fit is named with its category" {
  expect reason(club_of("MMMFX"), teams_in([:choose]))
    == "no four swimmers can cover the strokes for A (men, women or mixed, age sum 0 to 600)"
  expect reason(club_of("MMFF"), [team(0, 119, "A", :mixed)])
    == "no four swimmers can cover the strokes for A (mixed, age sum 0 to 119)"
}

// Eight 30-year-olds and Hal, who's 70 and has no butterfly time.
fn club_with_hal() -> List<Swimmer> {
  [swimmer(70, [1, 1, none, 1], "Hal")] + List.filled_by(8, at => swimmer(30, [1; 4], "s{at + 1}"))
}

fn naming(name: Str, highest: Int, named: Named) -> Team {
  Team { ..team(0, highest, name), named }
}

test "a swimmer who's named without a time is blamed before one who's named twice" {
  var teams = [naming("A", 600, [1, none, none, 1]), naming("B", 600, [none, none, 0, none])]
  expect reason(club_with_hal(), teams) == "Hal is named for butterfly on B, but has no time for it"

  teams[1].named = [none, 0, none, none]
  expect reason(club_with_hal(), teams) == "s1 is named for both backstroke on A and freestyle on A"

  teams[0].named[3] = 0
  expect reason(club_with_hal(), teams)
    == "Hal is named for both freestyle on A and breaststroke on B"
}

test "a team's named swimmers are only blamed if it could be filled without naming any" {
  named: Named = [none, 2, none, 0]
  no_four = "no four swimmers can cover the strokes for A"
  expect reason(club_with_hal(), [naming("A", 159, named)])
    == "{no_four} (age sum 0 to 159) with s2 on breaststroke and Hal on freestyle"
  expect reason(club_with_hal(), [naming("A", 119, named)]) == "{no_four} (age sum 0 to 119)"
}

test "a name in a reason can't send codes to the terminal" {
  var roster = club_with_hal()
  roster[0].name = "Hal\u{1b}[2J"
  named: Named = each([none, none, 0, none], [0, 0, none, none], [0, none, none, none])
  why = reason(roster, [naming("A\u{1b}[2J", 159, named)])
  expect why.contains("Hal") and not why.has(0x1b)
}

// Checks the reason for each of 400 drawn clubs that can't fill their teams, and returns those
// reasons, with their full stops.
fn checked_reasons(draw: fn(u64) -> (List<Swimmer>, List<Team>)) -> List<Text> {
  var reasons = List<Text>()
  for seed in 0..400 {
    (roster, teams) = draw(u64(seed))
    if lowest_total(roster, teams) is not none { continue }
    expected = "{coach.reason(roster, teams)}."
    expect no_plan(roster, teams) == "The teams can't all be filled: {expected}\n"
    reasons.push(expected)
  }

  reasons
}

fn expect_every_kind(reasons: [Text], kinds: [Str]) {
  expect kinds.filter(kind => not reasons.any(each => each.contains(kind))) == []
}

test "gives the model's reason, on clubs that need every kind" {
  set_time_limit(120s)
  reasons = checked_reasons(seed => {
    var (roster, teams) = random_club(seed, 8, 2)
    if seed % 10 == 0 { roster.truncate(7) }  // Every tenth club has lost a member.
    (roster, teams)
  })

  kinds = Set.of(reasons.map(each => "{each.first_bytes(10)}"))
  expect kinds.keys().sorted() == ["each could", "it takes 2", "it takes 8", "no four sw"]
}

test "gives the model's reason, on clubs with categories" {
  set_time_limit(120s)
  reasons = checked_reasons(seed => random_club_with_categories(seed, 8, 2))
  kinds = [
    " men, ", " women, ", "swimmers with", " man with", " woman with", "or mixed", "each could",
  ]
  expect_every_kind(reasons, kinds)
}

test "gives the model's reason, on clubs with named swimmers" {
  set_time_limit(120s)
  reasons = checked_reasons(seed => model.random_club_with_names(seed, 8, 2))
  kinds = ["the roster has", "has no time", "for both", ").", ") with", "each could"]
  expect_every_kind(reasons, kinds)
}
