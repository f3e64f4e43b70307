// Keeps the large tables within the memory limit. Each one pays for its bytes before it allocates
// them, so a class is refused before the memory is used, and at the same point on every machine.
//
// The allocator wastes up to half of a short list, but only a page or so of a long one. So what's
// kept for every stage goes end to end in one list, and not in a list for each. Only the
// edges, which have to be freed bit by bit, are in the blocks of an EdgeStack.

// A team, a state or a node costs at least 8 bytes, so under this limit their ids fit in 32 bits.
pub const max_limit = 32 << 30

pub type MemoryLimit = Int where 0 <= it <= max_limit

// The program's own code, stack and buffers were measured at 0.8 MiB.
const program_bytes = 2 << 20

// This pays for the class, and for the lists that have an item for each pupil, project or wish. The
// densest class files were measured at 18.
const bytes_per_file_byte = 32

// Returns the size of the largest class file that may be read.
pub fn largest_file(limit: MemoryLimit) -> Size {
  max(limit - program_bytes, 0) / bytes_per_file_byte
}

// A question can name every pupil, so it may be as long as the class file, and a little longer. It
// needs the same kind of room as reading the file did, which is free again by then.
pub fn longest_question(file_size: Size) -> Size { file_size + (16 << 10) }

// Returns how much of the limit is left once the program has read a class file.
pub fn left_after_reading(limit: MemoryLimit, file_size: Size) -> MemoryLimit {
  require file_size <= largest_file(limit)

  max(limit - program_bytes, 0) - file_size * bytes_per_file_byte
}

// The allocator holds on to some freed blocks, which were measured at up to 75 MiB.
const allocator_margin = 96 << 20

// Returns how much of that the tables may have.
pub fn share_for_tables(limit: MemoryLimit) -> MemoryLimit {
  limit - min(limit / 2, allocator_margin)
}

pub data TooComplex {}

pub type Budget { pub readonly limit: MemoryLimit, pub readonly used: Size }
  claim @used <= @limit

pub fn Budget.new(limit: MemoryLimit) -> Budget { Budget { limit, used: 0 } }

pub fn Budget.spend(edit self, bytes: Size) {
  claim fails == (old @used + bytes > @limit)
  claim @used == old @used + if succeeds { bytes } else { 0 }
  claim @limit == old @limit

  if bytes > @limit - @used { fail TooComplex {} }
  @used += bytes
}

pub fn Budget.refund(edit self, bytes: Size) {
  require bytes <= @used
  claim @used == old @used - bytes and @limit == old @limit

  @used -= bytes
}

expect largest_file(1 << 20) == 0 and largest_file(3 << 20) == 32 << 10
expect left_after_reading(4 << 20, 32 << 10) == 1 << 20
expect share_for_tables(64 << 20) == 32 << 20
expect share_for_tables(1024 << 20) == 928 << 20

test "the whole limit can be spent, and no more until some is refunded" {
  var budget = Budget.new(100)
  budget.spend(100)
  expect budget.spend(1) fails TooComplex {}
  budget.refund(40)
  expect budget.spend(41) fails TooComplex {}
  expect budget.spend(40) succeeds
}
