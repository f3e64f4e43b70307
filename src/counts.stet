// Counts the endings below each node of a diagram, exactly. The counts are laid end to end in one
// list, and each has the same number of 64-bit limbs, with the lowest first.
import big { Nat, limbs_value, place_value }
import ./budget { Budget }
import ./diagram { Node, NodeId, complete, is_ordered, terminal_count }
import ./endings { open_endings }
import ./filter { Filter }

const limb_bytes = 8

pub type Counts { width: Size, limbs: List<u64> }

// Each node's count is the number of endings below it that take only open edges.
pub spec fn Counts.are_exact(self, nodes: [Node], filter: Filter) -> Bool {
  @has_room_for(nodes)
    and every id in 0..nodes.size { @value(id) == open_endings(nodes, filter, id).size }
}

pub spec fn Counts.has_room_for(self, nodes: [Node]) -> Bool {
  @width >= 1 and @limbs.size == nodes.size * @width
}

pub spec fn Counts.value(self, id: Int) -> Int { value_at(@limbs, @width, id) }

spec fn value_at(limbs: [u64], width: Int, id: Int) -> Int {
  limbs_value(limbs.slice(id * width, id * width + width) else [])
}

// Uses as few limbs as the largest count needs. An ending only counts if all of its edges are open.
pub fn Counts.new(nodes: [Node], filter: Filter, edit budget: Budget) -> Counts {
  proved require is_ordered(nodes, filter.is_open.size)
  claim if succeeds { result.are_exact(nodes, filter) }
  claim if succeeds {
    budget.used - old budget.used == result.limbs.size * limb_bytes
  }

  var counts = Counts { width: 0, limbs: [] }
  loop {
    budget.spend(nodes.size * limb_bytes)
    counts.width += 1
    counts.limbs.grow_by(nodes.size, 0)
    if counts.fill(nodes, filter) { return counts }
  }
}

pub fn Counts.at(self, id: NodeId) -> Nat {
  claim result.value() == @value(id)

  Nat.from_limbs(@limbs[id * @width..][..@width])
}

pub inline fn Counts.is_zero(self, id: NodeId) -> Bool {
  claim result == (@value(id) == 0)

  limbs = @limbs[id * @width..][..@width]
  proof zero_has_only_zero_limbs(limbs)
  limbs.all(limb => limb == 0)
}

// Lends out a word for each node, so that other work needs no table of its own. The counts are
// wrong from then on, until `recount`.
pub fn Counts.scratch(self, node_count: Size) -> edit [u64] { @limbs[..node_count] }

// No edge may be open now that wasn't at first. Then no count is larger than it was, so they all
// fit.
pub fn Counts.recount(edit self, nodes: [Node], filter: Filter) {
  proved require is_ordered(nodes, filter.is_open.size), @has_room_for(nodes)
  claim @are_exact(nodes, filter)

  if not @fill(nodes, filter) { panic("closing edges made a count larger") }
}

// Returns false if some count doesn't fit.
fn Counts.fill(edit self, nodes: [Node], filter: Filter) -> Bool {
  proved require is_ordered(nodes, filter.is_open.size), @has_room_for(nodes)
  claim if result { @are_exact(nodes, filter) }

  // Most counts are one limb, and the constant gives them a copy with no inner loop.
  if @width == 1 { return add_up(edit @limbs, 1, nodes, filter) }
  add_up(edit @limbs, @width, nodes, filter)
}

inline fn add_up(edit limbs: [u64], width: Size, nodes: [Node], filter: Filter) -> Bool {
  proved require is_ordered(nodes, filter.is_open.size),
    width >= 1,
    limbs.size == nodes.size * width
  claim if result {
    every id in 0..nodes.size {
      value_at(limbs, width, id) == open_endings(nodes, filter, id).size
    }
  }

  limbs[..terminal_count * width].fill(0)
  limbs[complete * width] = 1
  proof big.value_of_zeros(limbs[..width])
  for id in terminal_count..nodes.size {
    invariant every done in 0..id {
      value_at(limbs, width, done) == open_endings(nodes, filter, done).size
    }

    node = filter.apply(nodes, id)
    if not add(edit limbs, width, id, node.low, node.high) { return false }
  }

  true
}

// Sets a node's count to the sum of two earlier ones. Returns false if that doesn't fit.
inline fn add(edit limbs: [u64], width: Size, id: Int, low: NodeId, high: NodeId) -> Bool {
  proved require low < id, high < id, width >= 1, id * width + width <= limbs.size
  claim every earlier in 0..id {
    value_at(limbs, width, earlier) == value_at(old limbs, width, earlier)
  }

  claim if result {
    value_at(limbs, width, id) == value_at(old limbs, width, low) + value_at(old limbs, width, high)
  }

  prove low * width + width <= id * width and high * width + width <= id * width
  spec lows = limbs[low * width..][..width]
  spec highs = limbs[high * width..][..width]
  var carry: i128 = 0
  for i in 0..width {
    invariant limbs[..id * width] == (old limbs)[..id * width]
    invariant 0 <= carry <= 1
    invariant limbs_value(limbs[id * width..][..i]) + place_value(2 * i) * carry
      == limbs_value(lows[..i]) + limbs_value(highs[..i])

    spec done = limbs[id * width..][..i]
    sum = carry + limbs[low * width + i] + limbs[high * width + i]
    limbs[id * width + i] = u64.wrap(sum)
    carry = sum >> 64
    proof {
      big.value_after_push(done, u64.wrap(sum))
      big.prefix_value_step(lows, i)
      big.prefix_value_step(highs, i)
      big.limb_and_carry_value(i, u64.wrap(sum), carry, sum)
    }
  }

  carry == 0
}

proof fn zero_has_only_zero_limbs(limbs: [u64]) {
  claim (limbs_value(limbs) == 0) == limbs.all(limb => limb == 0)

  if limbs.size > 0 { zero_has_only_zero_limbs(limbs[1..]) }
}
