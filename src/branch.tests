const with_0 = Candidate { lineup: [0, 1, 2, 3], time: 100, division: 0 }
const also_with_0 = Candidate { lineup: [4, 0, 2, 3], time: 100, division: 1 }
const without_0 = Candidate { lineup: [4, 1, 2, 3], time: 100, division: 0 }
const whole = Branch { pool: [with_0, also_with_0, without_0], must_swim: List.filled(5, false) }

test "a question divides a swimmer's lineups, and leaves the others on both sides" {
  question = Question.about(0, each(:stroke(0), :division(0), :teammate(1)))
  expect whole.where_answer_is(question, true)
    == Branch { pool: [with_0, without_0], must_swim: [true, false, false, false, false] }
  expect whole.where_answer_is(question, false)
    == Branch { pool: [also_with_0, without_0], must_swim: whole.must_swim }
}

test "a swimmer is either required or left out" {
  question = Question.about(0, :swims)
  expect whole.where_answer_is(question, true)
    == Branch { pool: whole.pool, must_swim: [true, false, false, false, false] }
  expect whole.where_answer_is(question, false).pool == [without_0]
}

test "a quota or its opposite is added, and no lineup is dropped" {
  group: List<Bool> = [true, true, false, false, true]
  enough = Quota { tally: :swimmers(group), sense: :at_least, count: 3 }
  expect whole.where_answer_is(:meets(enough), true) == Branch { ..whole, quotas: [enough] }
  expect whole.where_answer_is(:meets(enough), false)
    == Branch { ..whole, quotas: [Quota { tally: :swimmers(group), sense: :at_most, count: 2 }] }
}
