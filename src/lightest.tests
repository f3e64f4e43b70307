import random
import ./filter { Cut }
import ./helpers { diagram_for, open_paths }
import ./model { random_class }

test "each round of weights keeps the lightest of what the last one left, in the same order" {
  seed = each(0..200)
  diagram = diagram_for(random_class(seed).file())
  (nodes, team_count) = (diagram.nodes, diagram.teams.count())
  var rng = random.new(seed), least = List.filled_by(nodes.size, _ => u64(rng.below(9)))
  var filter = Filter {
    is_open: List.filled_by(team_count, _ => rng.chance(0.9)),
    cuts: List.filled(nodes.size, Cut.neither),
  }

  for _ in 0..3 {
    weights = List.filled_by(team_count, _ => u32(rng.below(3)))
    paths = open_paths(nodes, filter, diagram.root)
    lightest = paths.map(path => path.sum(team => Int(weights[team]))).min()
    expect weigh(nodes, diagram.root, filter, weights, edit least) == lightest

    cut_heavier(nodes, edit filter, weights, least)
    expect open_paths(nodes, filter, diagram.root)
      == paths.filter(path => path.sum(team => Int(weights[team])) == lightest)
  }
}
