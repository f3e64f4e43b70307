// Narrows a filter to its best divisions, by the wishes that they give the pupils.
//
// It keeps those that give the highest wish number to the fewest pupils, then does the same among
// them for the number below, and so on. So it only ever needs one number for each node, however
// many wishes there are.
part proofs/ranking

import ./class { Class, ProjectId, PupilId }
import ./diagram { Diagram }
import ./endings { Ending, filter_twice, open_endings }
import ./filter { Filter }
import ./lightest { cut_heavier, is_least_weight, of_weight, weigh, weight }
import ./rules { Team }
import ./team_list { TeamList }

// How many pupils get each wish in a division, starting with wish 1.
pub type Grants = List<Size>

// The project is the pupil's wish with this number.
spec fn is_wish(class: Class, member: PupilId, project: ProjectId, wish: Int) -> Bool {
  class.pupils.get(member) is some(pupil) and pupil.projects.get(wish - 1) == project
}

spec fn members_getting(class: Class, team: Team, wish: Int) -> Int {
  team.members.count(member => is_wish(class, member, team.project, wish))
}

// How many pupils the division gives the wish with this number.
pub spec fn getting(class: Class, teams: TeamList, division: Ending, wish: Int) -> Int {
  claim result >= 0

  division.sum(id => members_getting(class, teams.listed(id), wish))
}

// At the highest wish number where they differ, the first division gives it to fewer pupils.
pub spec fn beats(class: Class, teams: TeamList, one: Ending, other: Ending) -> Bool {
  any wish: Int {
    getting(class, teams, one, wish) < getting(class, teams, other, wish) and every higher: Int {
      if higher > wish {
        getting(class, teams, one, higher) == getting(class, teams, other, higher)
      }
    }
  }
}

// Those of the divisions that none of them beats, in the same order.
pub spec fn best_of(class: Class, teams: TeamList, divisions: [Ending]) -> List<Ending> {
  divisions.filter(division => not any other in divisions { beats(class, teams, other, division) })
}

// From this wish number up, the division gives each wish to as many pupils as the grants say.
pub spec fn has_grants(
  class: Class,
  teams: TeamList,
  division: Ending,
  grants: [Size],
  from: Int,
) -> Bool {
  every wish: Int {
    if wish >= from {
      getting(class, teams, division, wish) == granted(grants, wish)
    }
  }
}

spec fn granted(grants: [Size], wish: Int) -> Int { grants.get(wish - 1) else 0 }

// Returns the grants that all the best divisions share, which are all 0 if there are none.
// `scratch` needs an item for each node.
pub fn keep_best(
  class: Class,
  diagram: Diagram,
  edit filter: Filter,
  edit scratch: [u64],
) -> Grants {
  proved require filter.is_open.size == diagram.teams.count(), filter.cuts.is_empty()
  proved require scratch.size == diagram.nodes.size

  spec all = open_endings(diagram.nodes, old filter, diagram.root)
  spec best = best_of(class, diagram.teams, all)
  claim open_endings(diagram.nodes, filter, diagram.root) == best
  claim every division in best { has_grants(class, diagram.teams, division, result, 1) }
  claim filter.is_open == old filter.is_open

  // Asking for the best never leaves the teacher with nothing.
  claim (best.size > 0) == (all.size > 0)

  var grants: Grants = List.filled(class.most_wishes(), 0)
  var weights = List.filled(diagram.teams.count(), u32(0))
  filter.cuts.grow_to(diagram.nodes.size, :neither)
  proof nothing_is_settled(class, diagram.teams, all, grants)

  // The wishes from position `end` on are settled. Pupils can have thousands that nobody needs to
  // get, so each round tries a span of them at once. That settles them if nobody gets any.
  var end = grants.size, span = 1
  while end > 0 {
    spec kept = open_endings(diagram.nodes, filter, diagram.root)

    invariant end <= grants.size and span >= 1 and every count in grants[..end] { count == 0 }
    invariant is_settled(class, diagram.teams, all, kept, grants, end)

    first = max(end - span, 0)
    count_grants(class, diagram.teams, first, end, edit weights)
    fewest = weigh(diagram.nodes, diagram.root, filter, weights, edit scratch) else return grants
    span = if fewest == 0 { 2 * (end - first) } else { max((end - first) / 2, 1) }
    if fewest == 0 or first == end - 1 {
      cut_heavier(diagram.nodes, edit filter, weights, scratch)
      spec before = grants
      grants[first] = fewest
      proof settle_more(
        class, diagram.teams, all, kept, before, grants, weights, first, end, fewest,
      )
      end = first
    }
  }

  spec left = open_endings(diagram.nodes, filter, diagram.root)
  proof settled_are_best(class, diagram.teams, all, left, grants)
  grants
}

// Counts, for each team, the members who have its project among their wishes at these positions.
fn count_grants(class: Class, teams: TeamList, first: Size, end: Size, edit counts: [u32]) {
  claim are_counted(class, teams, first, end, counts)

  for id in 0..teams.count() {
    project = teams.project(id)
    count = teams.members(id).count(member => wants_within(class, member, project, first, end))
    counts[id] = u32(count)
  }
}

fn wants_within(class: Class, member: PupilId, project: ProjectId, first: Size, end: Size) -> Bool {
  claim result == is_wish_within(class, member, project, first, end)

  wishes = class.pupils[member].projects.first_items(end)
  first < wishes.size and wishes[first..].has(project)
}
