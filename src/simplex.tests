test "covers a triangle's corners with half of each side" {
  var simplex = Simplex([1.0, 1.0, 1.0])
  simplex.set_costs([10.0, 10.0, 10.0])
  sides = [[0, 1], [1, 2], [0, 2]]
  for side in sides {
    expect simplex.reduced_cost(side, 2.0) < 0.0
    expect simplex.bring_in(side, 2.0) is not none
  }

  expect simplex.amounts == [0.5, 0.5, 0.5] and simplex.duals == [1.0, 1.0, 1.0]
}

test "a column replaces the one that runs out first" {
  var simplex = Simplex([3.0, 2.0])
  simplex.set_costs([5.0, 7.0])
  expect simplex.bring_in([0, 1], 4.0) == 1
  expect simplex.amounts == [1.0, 2.0] and simplex.duals == [5.0, -1.0]

  simplex.set_costs([1.0, 4.0])
  expect simplex.duals == [1.0, 3.0]
}

test "nothing limits an empty column" {
  var simplex = Simplex([1.0])
  expect simplex.bring_in([], -1.0) is none
}

test "a new row holds its excess in a new slot, until another column takes over" {
  var simplex = Simplex([3.0, 2.0])
  simplex.add_row([0, 1], 4.0)
  simplex.set_costs([1.0, 1.0, 100.0])
  expect simplex.amounts == [3.0, 2.0, 1.0]

  expect simplex.bring_in([0], 5.0) == 2
  expect simplex.amounts == [2.0, 2.0, 1.0] and simplex.duals == [5.0, 5.0, -4.0]
}
