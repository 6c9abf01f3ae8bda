// Shares out pairs of cuts among the cores and their lanes.
import ./batches
import ./cuts { Cuts, Grid }
import ./pot { lanes }
import ./recipe { Recipe }
import ./study { Study }

// Only one block's results are in memory at a time, however many pairs there are.
pub const pairs_per_block = 64 * lanes

// Passes on the pairs in the order of their cuts, a block at a time.
pub fn each_block<E>(grid: Grid, block_size: Int, handle: fn([Cuts]) fails E) {
  require block_size >= 1

  var next = grid.earliest(), block = List<Cuts>()
  while next is not none {
    block.clear()
    while block.size < block_size and next is some(cuts) {
      block.push(cuts)
      next = grid.next_after(cuts)
    }

    handle(block)
  }
}

// Returns the positions of a block's pairs, in an order that keeps both cuts of a group's lanes
// close. A group takes as many steps and batches as its slowest lane, so then few lanes are idle.
pub fn lane_order(block: [Cuts]) -> List<Int> {
  var positions = List.filled_by(block.size, position => position)
  positions.sort_by_int(position => block[position].second)
  positions
}

// Returns the recipes of one group, when the pairs are taken `lanes` at a time.
pub fn settle_group(study: Study, pairs: [Cuts], index: Int) -> List<Recipe> {
  batches.settle(study.still, study.criteria.settling, pairs[index * lanes..].first_items(lanes))
}
