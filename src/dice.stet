// Draws numbers of any size fairly.
import big { Nat }
import random { Rng }

// Without a seed, every bit comes from the system, since a class can have more divisions than a
// generator has seeds.
pub type Dice = unpredictable | seeded(Rng)

pub fn Dice.new(seed: Int?) -> Dice {
  if seed is some(number) { :seeded(random.new(number)) } else { :unpredictable }
}

// A number that's too large is thrown again, since taking a remainder would favor the small ones.
pub fn Dice.below(edit self, limit: Nat) -> Nat {
  require not limit.is_zero()
  claim result.value() < limit.value()

  bit_count = limit.bit_length()
  loop {
    number = Nat.from_bytes(@bytes(bit_count.ceil_div(8))).low_bits(bit_count)
    if number.compare(limit) < 0 { return number }
  }
}

fn Dice.bytes(edit self, count: Size) -> List<u8> {
  match edit self {
    :unpredictable => Random.bytes(count)
    :seeded(rng) => rng.bytes(count)
  }
}
