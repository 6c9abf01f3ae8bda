fn all_pairs(grid: Grid) -> List<(Int, Int)> {
  var pairs = List<(Int, Int)>(), next = grid.earliest()
  while next is some(cuts) {
    pairs.push((cuts.first, cuts.second))
    next = grid.next_after(cuts)
  }

  pairs
}

test "every small grid has each of its pairs once, in order" {
  first_from = each(0..4)
  second_from = each(0..4)
  first = Window { from: first_from, to: each(first_from..4) }
  second = Window { from: second_from, to: each(second_from..4) }
  var expected = List<(Int, Int)>()
  for a in first.from..=first.to {
    for b in second.from..=second.to {
      if a < b { expected.push((a, b)) }
    }
  }

  expect all_pairs(Grid { first, second }) == expected
}

expect Cuts.of(3, 4) is not none
expect Cuts.of(4, 4) is none
expect Cuts.of(5, 4) is none
