// Counts the endings below each node of a diagram, exactly. The counts are laid end to end in one
// list, and each has the same number of 64-bit limbs, with the lowest first.
import big { Nat }
import ./budget { Budget }
import ./diagram { Node, NodeId, complete, dead_end, terminal_count }

const limb_bytes = 8

pub type Counts { width: Size, limbs: List<u64> }

// Uses as few limbs as the largest count needs. An ending only counts if all of its teams are open.
pub fn Counts.new(nodes: [Node], is_open: [Bool], edit budget: Budget) -> Counts {
  var counts = Counts { width: 0, limbs: [] }
  loop {
    budget.spend(nodes.size * limb_bytes)
    counts.width += 1
    counts.limbs.grow_by(nodes.size, 0)
    if counts.fill(nodes, is_open) { return counts }
  }
}

pub fn Counts.at(self, id: NodeId) -> Nat { Nat.from_limbs(@limbs[id * @width..][..@width]) }

pub inline fn Counts.is_zero(self, id: NodeId) -> Bool {
  @limbs[id * @width..][..@width].all(limb => limb == 0)
}

// No team may be open now that wasn't at first. Then no count is larger than it was, so they all
// fit.
pub fn Counts.recount(edit self, nodes: [Node], is_open: [Bool]) {
  if not @fill(nodes, is_open) { panic("closing teams made a count larger") }
}

// Returns false if some count doesn't fit.
fn Counts.fill(edit self, nodes: [Node], is_open: [Bool]) -> Bool {
  // Most counts are one limb, and the constant gives them a copy with no inner loop.
  if @width == 1 { return add_up(edit @limbs, 1, nodes, is_open) }
  add_up(edit @limbs, @width, nodes, is_open)
}

inline fn add_up(edit limbs: [u64], width: Size, nodes: [Node], is_open: [Bool]) -> Bool {
  limbs[..terminal_count * width].fill(0)
  limbs[complete * width] = 1
  for id in terminal_count..nodes.size {
    node = nodes[id]
    high = if is_open[node.team] { node.high } else { dead_end }
    var carry: i128 = 0
    for i in 0..width {
      sum = carry + limbs[node.low * width + i] + limbs[high * width + i]
      limbs[id * width + i] = u64.wrap(sum)
      carry = sum >> 64
    }

    if carry != 0 { return false }
  }

  true
}
