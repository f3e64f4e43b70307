import ./budget { TooComplex }
import ./helpers { ample_budget }

const bit_count = 13

type Bit = u32 where it < bit_count

// The items are numbers, and their features are their bits.
fn index_of_numbers(item_count: Size, edit budget: Budget) -> BitmapIndex {
  BitmapIndex.new(item_count, bit_count, edit budget, (item, edit features) => {
    for bit in 0..bit_count { features[bit] = (item >> bit) & 1 == 1 }
  })
}

test "it finds what a filter does, with one, two or three levels" (first: Bit, others: List<Bit>) {
  item_count = each(1, 63, 64, 65, 4096, 4097, 5000)
  wanted = others + [first]
  var budget = ample_budget(), found: List<u32> = [9]
  index = index_of_numbers(item_count, edit budget)
  index.find(wanted, edit found)
  items = List.filled_by(item_count, item => u32(item))
  expect found == items.filter(item => wanted.all(bit => (item >> bit) & 1 == 1))

  index.free(edit budget)
  expect budget.used == 0
}

test "an index that doesn't fit in memory is refused" {
  var budget = Budget.new(bit_count * word_bytes)
  expect index_of_numbers(65, edit budget) fails TooComplex {}
  expect index_of_numbers(64, edit budget) succeeds
}
