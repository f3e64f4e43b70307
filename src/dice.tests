// Taking a remainder would make the first third of these ranges twice as likely as the others.
test "each third of a range comes up about as often" {
  third = Nat.from_u64(2).pow(each(0, 6, 62, 63, 130))
  limit = third.mul(Nat.from_u64(3))
  var dice = Dice.new(each(some(1), none)), tallies = [0; 3]
  for _ in 0..3000 {
    number = dice.below(limit)
    tallies[Int(number.compare(third) >= 0) + Int(number.compare(third.add(third)) >= 0)] += 1
  }

  // The standard deviation is 26.
  expect tallies.all(tally => 870 <= tally <= 1130)
}

test "every number below the limit comes up" {
  limit = each(1, 2, 7, 8, 9, 256, 257)
  var dice = Dice.new(1), seen = List.filled(limit, false)
  for _ in 0..20 * limit {
    number = dice.below(Nat.from_u64(u64(limit))).to_u64() else panic("the limit is small")
    seen[Int(number)] = true
  }

  expect not seen.has(false)
}
