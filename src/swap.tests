import random
import ./helpers { as_index, divisions_of, from_model, numbered, two_ways_each }
import ./model { ModelDivision, ModelTeam, random_or_crowded_class, with_swap }

test "a swap gives the model's result if that remains, and else says why it doesn't" {
  var outcomes = Map<Text, Int>()
  for seed in 0..200 {
    class = random_or_crowded_class(seed)
    all = class.divisions()
    var divisions = divisions_of(class.file())
    var fixed = List<ModelTeam>(), rng = random.new(seed)
    for team in rng.choice(all) else continue {
      if not rng.chance(0.25) { continue }
      divisions.fix(from_model(team))
      fixed.push(team)
    }

    for is_best_on in [false, true] {
      divisions.set_best(is_best_on)
      in_order = numbered(divisions)
      for start in rng.sample(List.filled_by(in_order.size, at => at), min(in_order.size, 5)) {
        for one in 0..class.wishes.size {
          for other in 0..class.wishes.size {
            if one == other { continue }
            expected = model_outcome(all, fixed, in_order, start, one, other)
            expect outcome(divisions, start, u32(one), u32(other)) == expected
            outcomes.increment(expected.trim_chars(digits))
          }
        }
      }
    }
  }

  // The comparison would show little if some outcome hardly came up.
  expect outcomes.size == 6 and outcomes.all((_, times) => times >= 50)
}

const digits = ascii_set("0123456789")

fn outcome(divisions: Divisions, start: Int, one: PupilId, other: PupilId) -> Text {
  found = swapped_index(divisions, as_index(start), one, other) catch e {
    return match e {
      :same_team => "same team"
      :not_allowed(_, _) => "not allowed"
      :in_fixed_team(pupil) => "fixed {pupil}"
      :not_best => "not best"
    }
  }

  expect swapped_index(divisions, found, one, other) == as_index(start)
  if found == as_index(start) { "unchanged" } else { "index {found}" }
}

fn model_outcome(
  all: [ModelDivision],
  fixed: [ModelTeam],
  in_order: [ModelDivision],
  start: Int,
  one: Int,
  other: Int,
) -> Text {
  if in_order[start].any(team => team.1.has(one) and team.1.has(other)) { return "same team" }
  swapped = with_swap(in_order[start], one, other)
  if in_order.find(swapped) is some(found) {
    return if found == start { "unchanged" } else { "index {found}" }
  }

  if not all.has(swapped) { return "not allowed" }
  uprooted = fixed.filter(team => not swapped.has(team)).flat_map(team => team.1)
  pupil = uprooted.filter(member => member == one or member == other).min() else return "not best"
  "fixed {pupil}"
}

test "a swap is exact beyond 64 bits" {
  // A pupil's project is one bit of the index, and the first pupil's is the highest.
  divisions = divisions_of(two_ways_each(130))
  (first, other) = (Nat.from_u64(1).shl(129), each(1, 65, 66, 129))
  expect swapped_index(divisions, first, 0, u32(other)) == Nat.from_u64(1).shl(129 - other)
}
