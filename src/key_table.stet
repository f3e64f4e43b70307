// Numbers keys in the order that they're first seen. A key is a fixed number of 64-bit words.
//
// This is a hash table with open addressing. Each slot has the key itself and not a pointer to it,
// so most lookups touch one cache line.
import ./budget { Budget }

const word_bytes = 8
const initial_slots = 16
const prefetch_distance = 16

// A slot is one word that holds the key's id plus 1, or 0 if the slot is free, and then the key.
pub type KeyTable {
  pub readonly width: Size,
  slot_count: Size,
  words: List<u64>,
  pub readonly count: Size,
} where width >= 1

pub fn KeyTable.new(width: Size, edit budget: Budget) -> KeyTable {
  words = free_slots(initial_slots, width, edit budget)
  KeyTable { width, slot_count: initial_slots, words, count: 0 }
}

// Returns the key's id, which is the next unused one if the key is new.
pub fn KeyTable.add(edit self, key: [u64], edit budget: Budget) -> u32 {
  require key.size == @width

  @make_room(1, edit budget)
  @find_or_insert(key)
}

// Adds keys that are laid end to end, and passes on each one's position and id. This is faster than
// `add` once the table has outgrown the cache, since it fetches the slots of later keys early.
pub inline fn KeyTable.add_all(edit self, keys: [u64], edit budget: Budget, visit: fn(Int, u32)) {
  @make_room(keys.size / @width, edit budget)

  // Most keys are one word, and the constant gives them a copy with no inner loops.
  if @width == 1 { @insert_all(keys, 1, visit) } else { @insert_all(keys, @width, visit) }
}

// Frees the table, and returns its keys end to end, in the order of their ids. They stay paid for.
pub fn KeyTable.into_keys(take self, edit budget: Budget) -> List<u64> {
  claim if succeeds {
    budget.used - old budget.used == (result.size - @words.size) * word_bytes
  }

  budget.spend(@count * @width * word_bytes)
  var keys = List.filled(@count * @width, u64(0))
  each_used_slot(@words, @width, slot => {
    id = Int(slot[0]) - 1
    for i in 0..@width { keys[id * @width + i] = slot[1 + i] }
  })

  @free(edit budget)
  keys
}

pub fn KeyTable.free(take self, edit budget: Budget) { budget.refund(@words.size * word_bytes) }

inline fn KeyTable.insert_all(edit self, keys: [u64], width: Size, visit: fn(Int, u32)) {
  key_count = keys.size / width
  for ahead in 0..key_count + prefetch_distance {
    if ahead < key_count {
      @words.prefetch(home(@slot_count, keys[ahead * width..][..width]))
    }

    position = ahead - prefetch_distance
    if position >= 0 {
      visit(position, @find_or_insert(keys[position * width..][..width]))
    }
  }
}

inline fn KeyTable.find_or_insert(edit self, key: [u64]) -> u32 {
  at = find(@words, @slot_count, key)
  if @words[at] == 0 {
    @count += 1
    @words[at] = u64(@count)
    for i, word in key { @words[at + 1 + i] = word }
  }

  u32(@words[at] - 1)
}

// Keeps a quarter of the slots free, so that a search soon reaches one.
fn KeyTable.make_room(edit self, new_keys: Size, edit budget: Budget) {
  claim budget.used - old budget.used == (@words.size - old @words.size) * word_bytes
  claim if fails { identical(self, old self) }

  // The old slots and the new ones are both in memory for a moment.
  claim if @words.size != old @words.size {
    old budget.used + @words.size * word_bytes <= budget.limit
  }

  var slot_count = @slot_count
  while @count + new_keys > slot_count / 4 * 3 { slot_count *= 2 }
  if slot_count == @slot_count { return }

  var words = free_slots(slot_count, @width, edit budget)
  each_used_slot(@words, @width, slot => {
    at = find(words, slot_count, slot[1..])
    for i, word in slot { words[at + i] = word }
  })

  budget.refund(@words.size * word_bytes)
  @words = words
  @slot_count = slot_count
}

fn free_slots(slot_count: Size, width: Size, edit budget: Budget) -> List<u64> {
  claim budget.used - old budget.used == if succeeds { result.size * word_bytes } else { 0 }

  budget.spend(slot_count * (width + 1) * word_bytes)
  List.filled(slot_count * (width + 1), u64(0))
}

inline fn each_used_slot(words: [u64], width: Size, visit: fn([u64])) {
  for slot in words.chunks(width + 1) {
    if slot[0] != 0 { visit(slot) }
  }
}

// Returns where the slot that holds the key begins, or else the free one where it belongs.
inline fn find(words: [u64], slot_count: Size, key: [u64]) -> Int {
  var at = home(slot_count, key)
  while words[at] != 0 and words[at + 1..][..key.size] != key {
    at += key.size + 1
    if at == words.size { at = 0 }
  }

  at
}

// The slot comes from the hash's top bits, so growing a table fills the new one in order. The
// factor is 2^64 over the golden ratio.
inline fn home(slot_count: Size, key: [u64]) -> Int {
  factor = u64(0x9e37_79b9_7f4a_7c15)
  var hash = u64(0)
  for word in key {
    mixed = hash ^ word
    hash = ((mixed *% factor) ^ mixed.mul_high(factor)) *% factor
  }

  Int(hash.mul_high(u64(slot_count))) * (key.size + 1)
}
