fn all_pairs(grid: Grid) -> List<(Int, Int)> {
  var pairs = List<(Int, Int)>(), next = grid.earliest()
  while next is some(cuts) {
    pairs.push((cuts.first, cuts.second))
    next = grid.next_after(cuts)
  }

  pairs
}

test "every small grid has each of its pairs once, in order" {
  first_from = each(0..4)
  second_from = each(0..4)
  first = Window { from: first_from, to: each(first_from..4) }
  second = Window { from: second_from, to: each(second_from..4) }
  var expected = List<(Int, Int)>()
  for a in first.from..=first.to {
    for b in second.from..=second.to {
      if a < b { expected.push((a, b)) }
    }
  }

  expect all_pairs(Grid { first, second }) == expected
}

expect Cuts.of(3, 4) is not none
expect Cuts.of(4, 4) is none
expect Cuts.of(5, 4) is none

test "each cut moves a step toward its new minute, and stops there" {
  goal = Cuts { first: 5, second: 27 }
  once = Cuts { first: 2, second: 34 }.toward(goal, 2)
  expect once == Cuts { first: 4, second: 32 }
  expect once.toward(goal, 2) == Cuts { first: 5, second: 30 }
  expect once.toward(goal, each(5, 6, Int.max_value())) == goal
  expect goal.toward(goal, each(1, Int.max_value())) == goal
}

test "a first cut that's bound beyond today's second never catches it up" {
  var cuts = Cuts { first: 0, second: 1 }
  for batch in 1..=3 {
    cuts = cuts.toward(Cuts { first: 9, second: 10 }, 3)
    expect cuts == Cuts { first: 3 * batch, second: 3 * batch + 1 }
  }
}
