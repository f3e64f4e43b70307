import ./budget { TooComplex }
import ./helpers { ample_budget }

fn numbered(first: Int, count: Int) -> List<Edge> {
  List.filled_by(count, i => Edge { choice: u32(first + i), target: u32(i) })
}

test "edges come off as from a plain list, and are paid for till then" (steps: List<(u8, u8)>) {
  var stack = EdgeStack.new(), plain = List<Edge>(), budget = ample_budget()
  for (pushes, pops) in steps {
    edges = numbered(plain.size, pushes)
    stack.extend(edges, edit budget)
    plain.extend(edges)
    for _ in 0..min(Int(pops), plain.size) {
      expect stack.pop(edit budget) == plain.pop()
      expect budget.used >= plain.size * 8
    }
  }

  while plain.pop() is some(edge) { expect stack.pop(edit budget) == edge }
  expect budget.used == 0
}

test "as a small stack shrinks, it pays for at most a sixteenth more than it holds" {
  var stack = EdgeStack.new(), budget = ample_budget()
  stack.extend(numbered(0, 10_000), edit budget)
  expect budget.used == 10_000 * 8
  for left in reverse 0..10_000 {
    _ = stack.pop(edit budget)
    expect budget.used <= (left + left / 16) * 8
  }
}

test "edges that don't fit in memory are refused" {
  var stack = EdgeStack.new(), budget = Budget.new(800)
  stack.extend(numbered(0, 100), edit budget)
  expect stack.extend(numbered(100, 1), edit budget) fails TooComplex {}
}
