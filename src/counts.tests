import ./budget { TooComplex }
import ./filter { Cut }
import ./helpers { ample_budget, diagram_for, one_project, two_ways_each }

fn count(file: Str, take budget: Budget = ample_budget()) -> Nat {
  diagram = diagram_for(file)
  Counts.new(diagram.nodes, Filter.all_open(diagram.teams.count()), edit budget).at(diagram.root)
}

fn count_for(pupil_count: Size, limits: Str) -> u64? {
  count(one_project(pupil_count, limits)).to_u64()
}

test count_for {
  10, "size 1-10"         => 115_975    // Bell's number
  10, "size 1-10 teams 4" => 34_105     // Stirling's number of the second kind
  16, "size 2"            => 2_027_025  // 15 * 13 * ... * 1
  12, "size 3"            => 15_400     // 12! / (3!^4 * 4!)
  13, "size 3"            => 0
  2, "size 3"             => 0
}

test "counts are exact on both sides of each limb's end" {
  pupil_count = each(63, 64, 65, 127, 128, 200)
  expect count(two_ways_each(pupil_count)) == Nat.from_u64(2).pow(pupil_count)
}

test "counts are exact when a state takes several words" {
  // Any one pupil takes the chair, and the rest are the choir.
  pupil_count = each(62, 63, 64, 65, 130)
  var file = "project Chair size 1 teams 1\nproject Choir size {pupil_count - 1}\n"
  for id in 0..pupil_count { file.add("pupil s{id} wants Chair Choir\n") }
  expect count(file).to_u64() == u64(pupil_count)
}

test "a count that needs more limbs than fit in memory is refused" {
  one_limb_each = diagram_for(two_ways_each(64)).nodes.size * limb_bytes
  expect count(two_ways_each(64), Budget.new(2 * one_limb_each - 1)) fails TooComplex {}
  expect count(two_ways_each(64), Budget.new(2 * one_limb_each)) succeeds
}

test "a cut takes away the endings on one edge of one node" {
  // The root decides whether one of the three pupils takes a project, and the others don't mind.
  diagram =
    diagram_for("project Maps size 1\n{two_ways_each(3).replace("Music\n", "Music Maps\n")}")
  var filter = Filter.all_open(diagram.teams.count()), budget = ample_budget()
  var counts = Counts.new(diagram.nodes, filter, edit budget)
  filter.cuts = List.filled(diagram.nodes.size, Cut.neither)
  for (cut, expected) in [(Cut.low, 9), (Cut.high, 18), (Cut.neither, 27)] {
    filter.cuts[diagram.root] = cut
    counts.recount(diagram.nodes, filter)
    expect counts.at(diagram.root).to_u64() == u64(expected)
  }
}
