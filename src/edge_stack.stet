// Holds the search's edges, and gives their memory back as they're taken off again. A List can't,
// since it only shrinks by making a copy. So the edges are in blocks, which are freed in turn.
import ./budget { Budget }

const edge_bytes = 8

// The allocator wastes only a page on a block of 32 MiB, and returns it to the system as soon as
// it's freed. It rounds smaller ones up, and may hold on to them. So those only take the first
// 32 MiB or so of edges, which its margin covers.
const large_block = (32 << 20) / edge_bytes

// Making this choice leads to the state with this id in the next layer. A choice takes one of the
// stage's teams, counting from 0, and the one after those takes no team.
pub data Edge { choice: u32, target: u32 }

// Room takes no memory until it's written to, and then does until the block is freed.
type Block { edges: List<Edge> = [], room: Size = 0, paid_bytes: Size = 0 }

pub type EdgeStack { below: List<Block> = [], top: Block = Block {}, size: Size = 0 }

pub fn EdgeStack.new() -> EdgeStack { EdgeStack {} }

pub fn EdgeStack.extend(edit self, edges: [Edge], edit budget: Budget) {
  var rest = edges
  while not rest.is_empty() {
    if @top.edges.size == @top.room { @start_block() }
    piece = rest.first_items(@top.room - @top.edges.size)
    budget.spend(piece.size * edge_bytes)
    @top.paid_bytes += piece.size * edge_bytes
    @top.edges.extend(piece)
    @size += piece.size
    rest = rest[piece.size..]
  }
}

// An edge is only refunded once its whole block is freed.
pub inline fn EdgeStack.pop(edit self, edit budget: Budget) -> Edge {
  edge = @top.edges.pop() else panic("no edge is left")
  @size -= 1
  if @top.edges.is_empty() {
    budget.refund(@top.paid_bytes)
    @top = @below.pop() else panic("the stack began with an empty block")
  }

  edge
}

// A small block adds a sixteenth to the stack, so little is kept waiting for one to be freed.
fn EdgeStack.start_block(edit self) {
  room = if @size < large_block { @size / 16 + 1 } else { large_block }
  @below.push(replace(edit @top, Block { room }))
  @top.edges.reserve_exact(room)
}
