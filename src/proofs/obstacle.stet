part of obstacle

// The men's and mixed teams need men of their own, and likewise for women.
proof fn enough_of_side(roster: [Swimmer], teams: [Team], plan: [Lineup], side: Side) {
  require keeps_the_rules(roster, teams, plan)
  claim seats_for(teams, side) <= members(roster, side.sex)

  marks = roster.map(swimmer => if swimmer.sex == side.sex { 1 } else { 0 })
  marked_once(marks, plan)

  // The prover can find this step, but it's where the four and the two come from.
  marks_needed(marks, teams, plan, side.category, 4, 2)
}

// Each men's team needs a man of its own for each stroke, and likewise for women.
proof fn enough_for_stroke(
  roster: [Swimmer],
  teams: [Team],
  plan: [Lineup],
  side: Side,
  stroke: Stroke,
) {
  require keeps_the_rules(roster, teams, plan)
  claim teams_of(teams, side.category) <= members_with_a_time(roster, side.sex, stroke)

  marks = roster.map(swimmer => {
    if swimmer.sex == side.sex and swimmer.times[Int(stroke)] is not none { 1 } else { 0 }
  })

  marked_once(marks, plan)
  marks_needed(marks, teams, plan, side.category, 1, 0)
}

// `marks` has a number for each swimmer.
spec fn marks_in(marks: [Int], lineup: Lineup) -> Int {
  [a, b, c, d] = lineup
  mark(marks, a) + mark(marks, b) + mark(marks, c) + mark(marks, d)
}

spec fn mark(marks: [Int], swimmer: u32) -> Int {
  if swimmer < marks.size { marks[swimmer] } else { 0 }
}

// Once the last lineup has been counted, its swimmers' marks can be erased for the others.
proof fn marked_once(marks: [Int], plan: [Lineup]) {
  require every each in marks { each >= 0 }
  require every later, lineup in plan {
    relay.all_different(lineup)
      and every earlier in 0..later { not relay.share_a_swimmer(plan[earlier], lineup) }
  }

  claim plan.sum(lineup => marks_in(marks, lineup)) <= marks.sum()
  decreases plan.size

  if plan.size > 0 {
    others = plan[..plan.size - 1]
    [a, b, c, d] = plan[plan.size - 1]
    left = erased(erased(erased(erased(marks, a), b), c), d)
    marked_once(left, others)
    sum_same(others, lineup => marks_in(left, lineup), lineup => marks_in(marks, lineup))
  }
}

spec fn erased(marks: [Int], swimmer: u32) -> [Int] {
  claim result.sum() == marks.sum() - mark(marks, swimmer)

  if swimmer < marks.size { marks.with_item_at(Int(swimmer), 0) } else { marks }
}

// Adds up the marks, if each team in the category has `own` of them, and each mixed team `mixed`.
proof fn marks_needed(
  marks: [Int],
  teams: [Team],
  plan: [Lineup],
  category: Category,
  own: Int,
  mixed: Int,
) {
  require plan.size == teams.size, category != :mixed
  require every at, team in teams {
    marks_in(marks, plan[at])
      >= if team.category == category { own } else if team.category == :mixed { mixed } else { 0 }
  }

  claim own * teams_of(teams, category) + mixed * teams_of(teams, :mixed)
    <= plan.sum(lineup => marks_in(marks, lineup))
  decreases plan.size

  if plan.size > 0 {
    marks_needed(marks, teams[..plan.size - 1], plan[..plan.size - 1], category, own, mixed)
  }
}
