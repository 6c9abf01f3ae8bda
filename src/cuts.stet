// The pairs of cuts to try.
import json { Json }

// Minutes are counted from when spirit first runs.
pub type Minute = Int where 0 <= it <= 1_000_000

// The foreshots run until `first`, the heart until `second`, and the feints after that.
pub type Cuts { pub readonly first: Minute, pub readonly second: Minute }
  claim @first < @second

pub fn Cuts.of(first: Minute, second: Minute) -> Cuts? {
  if first < second { Cuts { first, second } } else { none }
}

// The same first cut, with a second that's this many minutes later.
pub spec fn Cuts.later_by(self, minutes: Int) -> Cuts {
  if 0 <= minutes <= 1_000_000 - @second {
    Cuts { first: @first, second: @second + minutes }
  } else {
    self
  }
}

// The most minutes that a cut may move from one batch to the next.
pub type Step = Int where it >= 1, "must be at least 1"

// Returns the next batch's cuts, on the way to `goal`.
pub fn Cuts.toward(self, goal: Cuts, step: Step) -> Cuts {
  claim result.is_step_from(self, goal, step)

  Cuts {
    first: @first + (goal.first - @first).clamp(-step, step),
    second: @second + (goal.second - @second).clamp(-step, step),
  }
}

pub spec fn Cuts.is_step_from(self, earlier: Cuts, goal: Cuts, step: Int) -> Bool {
  is_step(earlier.first, @first, goal.first, step)
    and is_step(earlier.second, @second, goal.second, step)
}

// The cut neither backs away from its goal nor passes it. It moves no more than a step, and only
// moves less if it arrives.
spec fn is_step(from: Int, to: Int, goal: Int, step: Int) -> Bool {
  (from <= to <= goal or goal <= to <= from)
    and (to - from).abs() <= step
    and (to == goal or (to - from).abs() == step)
}

// Both ends are included.
pub data Window { from: Minute, to: Minute } where from <= to, "`from` is after `to`"

pub Window is Json

pub fn Window.size(self) -> Int { @to - @from + 1 }

// Every pair with a cut in each window, the first before the second. They're in order of their
// first cuts, and then of their second.
pub data Grid { first: Window, second: Window }

pub spec fn Grid.has(self, cuts: Cuts) -> Bool {
  @first.from <= cuts.first <= @first.to and @second.from <= cuts.second <= @second.to
}

pub fn is_before(a: Cuts, b: Cuts) -> Bool {
  a.first < b.first or (a.first == b.first and a.second < b.second)
}

// Returns none if the grid has no pairs.
pub fn Grid.earliest(self) -> Cuts? {
  claim if result is some(start) { @has(start) }
  claim every other: Cuts {
    if @has(other) { result is some(start) and not is_before(other, start) }
  }

  @earliest_with(@first.from)
}

pub fn Grid.next_after(self, cuts: Cuts) -> Cuts? {
  claim if @has(cuts) and result is some(next) { @has(next) and is_before(cuts, next) }

  // No pair is skipped.
  claim every other: Cuts {
    if @has(cuts) and @has(other) and is_before(cuts, other) {
      result is some(next) and not is_before(other, next)
    }
  }

  if cuts.second < @second.to { return Cuts { first: cuts.first, second: cuts.second + 1 } }
  if cuts.first < @first.to { @earliest_with(cuts.first + 1) } else { none }
}

pub fn Grid.earliest_with(self, first: Minute) -> Cuts? {
  if first >= @second.to { return none }
  Cuts { first, second: max(first + 1, @second.from) }
}

// Returns grids that each have this many of the first cuts, apart from the last.
pub fn Grid.split(self, firsts: Int) -> List<Grid> {
  require firsts >= 1
  claim every cuts: Cuts { result.count(part => part.has(cuts)) == Int(@has(cuts)) }

  var parts = List<Grid>(), from: Int = @first.from
  while from <= @first.to {
    invariant every cuts: Cuts {
      parts.count(part => part.has(cuts)) == Int(@has(cuts) and cuts.first < from)
    }

    to = min(from + firsts - 1, @first.to)
    parts.push(Grid { first: Window { from, to }, second: @second })
    from = to + 1
  }

  parts
}
