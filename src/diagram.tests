import ./frontier { Frontier }
import ./headcounts { Headcounts }
import ./helpers { ample_budget, as_model, diagram_for, one_project, plan_for }
import ./model { ModelDivision, random_class }

fn Diagram.endings(self, id: NodeId) -> List<ModelDivision> {
  if id == dead_end { return [] }
  if id == complete { return [[]] }
  node = @nodes[id]
  team = as_model(@teams.team(node.team))
  @endings(node.high).map(ending => (ending + [team]).sorted()) + @endings(node.low)
}

fn Diagram.expect_reduced(self) {
  var seen = Set<Node>(), reached = Set.of([@root])
  for id in reverse terminal_count..@nodes.size {
    node = @nodes[id]
    expect reached.has(u32(id)) and not seen.has(node) and node.high != dead_end
    seen.add(node)
    for child in [node.low, node.high] {
      expect child < id and (child < terminal_count or @nodes[child].team > node.team)
      reached.add(child)
    }
  }
}

// Checks that every path places each pupil once, without listing the paths. For that, all of a
// node's endings have to place the same pupils, which are the bits of a number here.
fn Diagram.expect_everyone_once(self, pupil_count: Size) {
  var placed = List.filled(@nodes.size, 0)
  for id in terminal_count..@nodes.size {
    node = @nodes[id]
    members = @teams.members(node.team).sum(pupil => 1 << pupil)
    placed[id] = members | placed[node.high]
    expect members & placed[node.high] == 0
    expect node.low == dead_end or placed[node.low] == placed[id]
  }

  expect @root == dead_end or placed[@root] == (1 << pupil_count) - 1
}

// Returns the fewest and the most teams that the project has in any division.
fn Diagram.team_counts(self, project: Int) -> (Int, Int) {
  var ranges = List.filled(@nodes.size, (0, 0))
  for id in terminal_count..@nodes.size {
    node = @nodes[id]
    own = Int(@teams.project(node.team) == project)
    high = (ranges[node.high].0 + own, ranges[node.high].1 + own)
    low = if node.low == dead_end { high } else { ranges[node.low] }
    ranges[id] = (min(low.0, high.0), max(low.1, high.1))
  }

  ranges[@root]
}

// The proofs about fixing and numbering assume the first two of these.
test "in larger classes, no team is repeated, and every path places everyone within the limits" {
  class = random_class(each(0..100), most_pupils: 13)
  diagram = diagram_for(class.file())
  teams = List.filled_by(diagram.teams.count(), id => as_model(diagram.teams.team(id)))
  expect teams.sorted() == class.teams()
  diagram.expect_everyone_once(class.wishes.size)
  if diagram.root == dead_end { return }

  for id, project in class.projects {
    (least, most) = project.team_count else continue
    (fewest_found, most_found) = diagram.team_counts(id)
    expect least <= fewest_found and most_found <= most
  }
}

test "the diagram has the model's divisions, and no node to spare" {
  class = random_class(each(0..500))
  diagram = diagram_for(class.file())
  expect diagram.endings(diagram.root).sorted() == class.divisions()
  diagram.expect_reduced()
}

test "states with different tallies share the endings that they have in common" {
  limits = each("size 1-4 teams 0-5", "size 1-4 teams 3-6", "size 1-4 teams 4-9")
  diagram_for(one_project(9, limits)).expect_reduced()
}

// The choir is decided first, and hands its highest bits on to the others, on both sides of a
// word's end.
test "states of several words give the model's divisions too" {
  class = random_class(each(0..100))
  choir_size = each(66, 130)
  var file = "project Choir size {choir_size}\n{class.file()}"
  for id in 0..choir_size { file.add("pupil singer{id} wants Choir\n") }

  diagram = diagram_for(file)
  without_choir = diagram.endings(diagram.root).map(division => {
    division[1..].map(((project, members)) => (project - 1, members))
  })

  expect without_choir.sorted() == class.divisions()
}

test "reducing pays for the nodes, and gets back what the layers cost" {
  class = random_class(each(0..100))
  plan = plan_for(class.file())
  var budget = ample_budget(), setup = ample_budget()
  layers = search.explore(plan, class.wishes.size, edit budget) else return
  _ = Frontier.of(plan, class.wishes.size, edit setup)
  _ = Headcounts.new(plan.stages, class.wishes.size, edit setup)
  other_bytes = setup.used + 8  // The search also keeps the state that it ends in.
  var nodes = List.filled(terminal_count, Node { team: 0, low: dead_end, high: dead_end })
  _ = reduce(plan, layers, edit nodes, edit budget)

  // The id is the root's.
  expect budget.used == other_bytes + (nodes.size - terminal_count) * node_bytes + id_bytes
}
