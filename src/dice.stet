// Draws numbers of any size fairly.
import big { Nat, bit_size, power }
import random { Rng }

// Without a seed, every bit comes from the system, since a class can have more divisions than a
// generator has seeds.
pub type Dice = unpredictable | seeded(Rng)

pub fn Dice.new(seed: Int?) -> Dice {
  if seed is some(number) { :seeded(random.new(number)) } else { :unpredictable }
}

// A number that's too large is thrown again, since taking a remainder would favor the small ones.
pub fn Dice.below(edit self, limit: Nat) -> Nat {
  require not limit.is_zero()
  claim result.value() < limit.value()

  // The result is the first throw that gives a number below the limit.
  claim last Dice.bytes returned bytes
    and bytes.size == throw_size(limit.value())
    and result.value() == number_for(big_endian(bytes), limit.value())
  claim before Dice.bytes(_, _) {
    every Dice.bytes(_, _) returned bytes {
      number_for(big_endian(bytes), limit.value()) >= limit.value()
    }
  }

  bit_count = limit.bit_length()
  loop {
    number = Nat.from_bytes(@bytes(bit_count.ceil_div(8))).low_bits(bit_count)
    if number.compare(limit) < 0 { return number }
  }
}

// How many random bytes one throw takes.
spec fn throw_size(limit: Int) -> Int { (bit_size(limit) + 7) / 8 }

// The number that a throw gives, once its bytes have been read as one big number.
spec fn number_for(throw: Int, limit: Int) -> Int { throw % power(2, bit_size(limit)) }

// Each number below the limit comes from the same share of all possible throws. So a draw is fair
// if the bytes are.
pub proof fn each_number_is_as_likely(limit: Int, number: Int) {
  require 0 <= number < limit

  spec throws = range_list(0, power(2, 8 * throw_size(limit)))
  claim throws.count(throw => number_for(throw, limit) == number) * power(2, bit_size(limit))
    == throws.size

  bits = bit_size(limit)
  unused_bits = 8 * throw_size(limit) - bits
  below_its_bits(limit)
  powers_multiply(unused_bits, bits)
  remainders_take_turns(power(2, unused_bits), power(2, bits), number)
  count_same(throws, throw => number_for(throw, limit) == number, n => n % power(2, bits) == number)
}

proof fn below_its_bits(n: Int) {
  require n >= 0
  claim n < power(2, bit_size(n))

  if n > 0 { below_its_bits(n / 2) }
}

proof fn powers_multiply(a: Int, b: Int) {
  require a >= 0, b >= 0
  claim power(2, a + b) == power(2, a) * power(2, b)

  if a > 0 { powers_multiply(a - 1, b) }
}

proof fn remainders_take_turns(rounds: Int, divisor: Int, remainder: Int) {
  require rounds >= 0, 0 <= remainder < divisor
  claim range_list(0, rounds * divisor).count(n => n % divisor == remainder) == rounds

  if rounds > 0 {
    start = (rounds - 1) * divisor
    remainders_take_turns(rounds - 1, divisor, remainder)
    prove every n in start..start + divisor { n % divisor == n - start }
    prove every end in start..start + divisor + 1 {
      range_list(0, end).count(n => n % divisor == remainder)
        == rounds - 1 + Int(end > start + remainder)
    }
  }
}

fn Dice.bytes(edit self, count: Size) -> List<u8> {
  claim result.size == count
  claim if old self is :unpredictable { last Random.bytes returned bytes and bytes == result }
  claim if old self is :seeded(_) { last Rng.bytes returned bytes and bytes == result }

  match edit self {
    :unpredictable => Random.bytes(count)
    :seeded(rng) => rng.bytes(count)
  }
}
