// Shares out pairs of cuts among the cores and their lanes.
import ./cuts { Cuts, Grid, is_before }
import ./pot { lanes }

// Only one block's results are in memory at a time, however many pairs there are.
pub const pairs_per_block = 64 * lanes

// Each block is merged into the whole shortlist, so a long list needs blocks that are as long.
pub fn size_for(places: Int) -> Int { max(pairs_per_block, places) }

// Gives the pairs of a grid in the order of their cuts, a block at a time.
pub type Blocks { grid: Grid, size: Int, upcoming: Cuts? }
  claim @size >= 1
  claim if @upcoming is some(cuts) { @grid.has(cuts) }

pub spec fn Blocks.has_left(self, cuts: Cuts) -> Bool {
  @grid.has(cuts) and @upcoming is some(next) and not is_before(cuts, next)
}

pub fn Blocks.new(grid: Grid, size: Int) -> Blocks {
  require size >= 1
  claim every cuts: Cuts { result.has_left(cuts) == grid.has(cuts) }

  Blocks { grid, size, upcoming: grid.earliest() }
}

pub fn Blocks.next(edit self) -> List<Cuts>? {
  // Each pair is given once.
  claim every cuts: Cuts {
    match result {
      some(block) => block.count_of(cuts) + Int(@has_left(cuts)) == Int((old self).has_left(cuts))
      none => not (old self).has_left(cuts)
    }
  }

  if @upcoming is none { return none }
  var block = List<Cuts>()
  while block.size < @size and @upcoming is some(next) {
    block.push(next)
    @upcoming = @grid.next_after(next)
  }

  block
}

// A group takes as many steps and batches as its slowest lane. Sorting a block by this keeps both
// cuts of a group's lanes close, so that few of them are idle.
fn lane_key(cuts: Cuts) -> Int { cuts.second }

// Returns the same pairs, in the order in which they're put in lanes.
pub fn arrange(block: [Cuts]) -> List<Cuts> {
  claim is_permutation(result, block)

  var pairs = copy block
  pairs.sort_by_int(lane_key)
  pairs
}

// Returns the positions of a block's pairs, in that order.
pub fn lane_order(block: [Cuts]) -> List<Int> {
  var positions = List.filled_by(block.size, position => position)
  positions.sort_by_int(position => lane_key(block[position]))
  positions
}

// Returns one group, when the pairs are taken `lanes` at a time.
pub fn group_at(pairs: [Cuts], index: Int) -> [Cuts] {
  require 0 <= index * lanes < pairs.size

  pairs[index * lanes..min((index + 1) * lanes, pairs.size)]
}
