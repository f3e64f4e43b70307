import ./budget { TooComplex }
import ./class_file
import ./model { random_class }

test "under any memory limit, a class is refused or counted in full" {
  class = random_class(each(0..20))
  expected = Nat.from_u64(u64(class.divisions().size))
  parsed = class_file.parse(class.file())
  var has_fitted = false
  for limit in 0..20_000 by 97 {
    divisions = Divisions.new(parsed, limit) catch TooComplex {} {
      expect not has_fitted
      continue
    }

    has_fitted = true
    expect divisions.count() == expected
  }

  expect has_fitted
}
