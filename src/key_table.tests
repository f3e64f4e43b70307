import ./budget { TooComplex }
import ./helpers { ample_budget }

// Keys differ in just a few bits of any one word, and the byte 0 gives a key of all zeros.
fn key_for(byte: u8, width: Size) -> List<u64> {
  var key = List.filled(width, u64(0))
  key[Int(byte) % width] = u64(Int(byte) / width) << 56
  key
}

test "a key's id is its position in a plain list" (batches: List<List<u8>>) {
  width = each(1, 2, 3)
  var budget = ample_budget(), seen = List<List<u64>>()
  var keys = KeyTable.new(width, edit budget)
  for batch in batches {
    var ids = List.filled(batch.size, -1)
    keys.add_all(batch.flat_map(byte => key_for(byte, width)), edit budget, (position, id) => {
      ids[position] = id
    })

    for position, byte in batch {
      key = key_for(byte, width)
      seen.push_unique(key)
      expect seen.find(key) == ids[position]
      expect keys.add(key, edit budget) == ids[position]
    }
  }

  expect keys.into_keys(edit budget) == seen.flat_map(key => key)
  expect budget.used == seen.size * width * word_bytes
}

test "ids survive growth, until the budget runs out" {
  var budget = Budget.new(100_000)
  var keys = KeyTable.new(1, edit budget)
  for n in 0..3000 { _ = keys.add([u64(n)], edit budget) }
  for n in 0..3072 { expect keys.add([u64(n)], edit budget) == n }
  expect keys.add([3072], edit budget) fails TooComplex {}
}
