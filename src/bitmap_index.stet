// Finds the items that have all of some features, 64 items at a time.
//
// A block has one word for each feature, in which bit i says whether the block's item i has it. So
// a query is an AND of a few words. Each level above has a bit for each block below, which is set
// if any of that block's items has the feature. That skips most blocks if neighboring items are
// alike.
import ./budget { Budget }

const word_bytes = 8
const block_size = 64

// levels[0] has the items' own blocks, and the last level is a single block.
pub type BitmapIndex { feature_count: Size, levels: List<List<u64>> }

// Calls `describe` with each item's position, to set the features that the item has to true.
pub fn BitmapIndex.new(
  item_count: Size,
  feature_count: Size,
  edit budget: Budget,
  describe: fn(Int, edit [Bool]),
) -> BitmapIndex {
  require item_count >= 1, feature_count >= 1

  var levels: List<List<u64>> = [level(item_count, feature_count, edit budget, describe)]
  while levels[levels.size - 1].size > feature_count {
    below = levels[levels.size - 1]
    above = level(
      below.size / feature_count,
      feature_count,
      edit budget,
      (block, edit features) => {
        for feature in 0..feature_count {
          features[feature] = below[block * feature_count + feature] != 0
        }
      },
    )

    levels.push(above)
  }

  BitmapIndex { feature_count, levels }
}

// Replaces `found` with the items that have every wanted feature, in rising order.
pub fn BitmapIndex.find(self, wanted: [u32], edit found: List<u32>) {
  // With nothing wanted, the unused bits of the last block would match too.
  require wanted.size >= 1

  found.clear()
  @find_below(@levels.size - 1, 0, wanted, edit found)
}

pub fn BitmapIndex.free(take self, edit budget: Budget) {
  budget.refund(@levels.sum(words => words.size) * word_bytes)
}

fn BitmapIndex.find_below(self, height: Int, block: Int, wanted: [u32], edit found: List<u32>) {
  words = @levels[height][block * @feature_count..][..@feature_count]
  var matches = u64.max_value()
  for feature in wanted { matches &= words[feature] }

  while matches != 0 {
    child = block * block_size + matches.trailing_zeros()
    if height == 0 {
      found.push(u32(child))
    } else {
      @find_below(height - 1, child, wanted, edit found)
    }

    matches &= matches - 1  // This clears the lowest bit that's set.
  }
}

fn level(
  item_count: Size,
  feature_count: Size,
  edit budget: Budget,
  describe: fn(Int, edit [Bool]),
) -> List<u64> {
  claim budget.used - old budget.used == if succeeds { result.size * word_bytes } else { 0 }

  word_count = item_count.ceil_div(block_size) * feature_count
  budget.spend(word_count * word_bytes)
  var words = List.filled(word_count, u64(0)), features = List.filled(feature_count, false)
  for item in 0..item_count {
    features.fill(false)
    describe(item, edit features)
    edit block = words[item / block_size * feature_count..][..feature_count]
    for feature, is_present in features { block[feature] |= u64(is_present) << (item % block_size) }
  }

  words
}
