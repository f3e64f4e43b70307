import ./budget { TooComplex, max_limit }
import ./class_file
import ./helpers { as_model, two_ways_each }
import ./model { ModelDivision, random_class }

fn divisions_of(file: Str) -> Divisions { Divisions.new(class_file.parse(file), max_limit) }

// Returns the division at each index, sorted.
fn Divisions.list(self) -> List<ModelDivision> {
  count = @count().to_u64() else panic("these classes are small")
  List.filled_by(Int(count), index => @at(Nat.from_u64(u64(index))).map(as_model)).sorted()
}

test "under any memory limit, a class is refused or counted in full" {
  class = random_class(each(0..20))
  expected = Nat.from_u64(u64(class.divisions().size))
  parsed = class_file.parse(class.file())
  var has_fitted = false
  for limit in 0..20_000 by 97 {
    divisions = Divisions.new(parsed, limit) catch TooComplex {} {
      expect not has_fitted
      continue
    }

    has_fitted = true
    expect divisions.count() == expected
  }

  expect has_fitted
}

test "each of the model's divisions has exactly one index" {
  class = random_class(each(0..300))
  expect divisions_of(class.file()).list() == class.divisions()
}

test "indexes stay apart beyond 64 bits" {
  // A pupil's project is one bit of the index, and the first pupil's is the highest.
  index = Nat.from_u64(3).pow(each(0, 40, 41, 81, 82))
  for team in divisions_of(two_ways_each(130)).at(index) {
    expect index.has_bit(129 - team.members[0]) == (team.project == 1)
  }
}
