// Narrows a filter to its best divisions, by the wishes that they give the pupils.
//
// It keeps those that give the highest wish number to the fewest pupils, then does the same among
// them for the number below, and so on. So it only ever needs one number for each node, however
// many wishes there are.
import ./class { Class }
import ./diagram { Diagram }
import ./filter { Filter }
import ./lightest { cut_heavier, weigh }
import ./team_list { TeamList }

// How many pupils get each wish in a division, starting with wish 1.
pub type Grants = List<Size>

// Returns the grants that all the best divisions share, which are all 0 if there are none.
// `scratch` needs an item for each node.
pub fn keep_best(
  class: Class,
  diagram: Diagram,
  edit filter: Filter,
  edit scratch: [u64],
) -> Grants {
  var grants: Grants = List.filled(class.most_wishes(), 0)
  var weights = List.filled(diagram.teams.count(), u32(0))
  filter.cuts.grow_to(diagram.nodes.size, :neither)

  // The wishes from position `end` on are settled. Pupils can have thousands that nobody needs to
  // get, so each round tries a span of them at once. That settles them if nobody gets any.
  var end = grants.size, span = 1
  while end > 0 {
    first = max(end - span, 0)
    count_grants(class, diagram.teams, first, end, edit weights)
    fewest = weigh(diagram.nodes, diagram.root, filter, weights, edit scratch) else break
    span = if fewest == 0 { 2 * (end - first) } else { max((end - first) / 2, 1) }
    if fewest == 0 or first == end - 1 {
      cut_heavier(diagram.nodes, edit filter, weights, scratch)
      grants[first] = fewest
      end = first
    }
  }

  grants
}

// Counts, for each team, the members who have its project among their wishes at these positions.
fn count_grants(class: Class, teams: TeamList, first: Size, end: Size, edit counts: [u32]) {
  for id in 0..teams.count() {
    project = teams.project(id)
    counts[id] = u32(teams.members(id).count(member => {
      wishes = class.pupils[member].projects.first_items(end)
      first < wishes.size and wishes[first..].has(project)
    }))
  }
}
