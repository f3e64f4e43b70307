// Lays out the search's states. Between two stages, all that matters about the earlier choices is
// the tally, and which pupils have been placed. A state holds those in a few 64-bit words: the
// tally in its lowest bits, and then a bit for each pupil.
//
// Nobody is placed before their first stage, and everybody is after their last. So a pupil only
// needs a bit in between, and then hands it on. One word is usually enough, even for a very large
// class.
import ./budget { Budget }
import ./class { PupilId }
import ./plan { Plan, Stage }

pub const word_bits = 64
const seat_bytes = 12

// A pupil who is in some of a stage's teams.
pub data Seat { pupil: PupilId, bit: u32, is_last_chance: Bool }

pub type Frontier {
  pub readonly width: Size,
  pub readonly tally_mask: u64,
  // Each stage's seats, end to end.
  seats: List<Seat>,
  seat_starts: List<Size>,
}

// Returns none if some pupil isn't in any allowed team.
pub fn Frontier.of(plan: Plan, pupil_count: Size, edit budget: Budget) -> Frontier? {
  var last_stages: List<Int?> = List.filled(pupil_count, none), tally_bits = 0
  for position, stage in plan.stages {
    for pupil in pupils_in(plan, stage, pupil_count) { last_stages[pupil] = position }
    tally_bits = max(tally_bits, u64(stage.tally_cap).bit_width())
  }

  if last_stages.any(stage => stage is none) { return none }

  var seats = List<Seat>(), seat_starts: List<Size> = [0], bits = Bits { count: u32(tally_bits) }
  for position, stage in plan.stages {
    pupils = pupils_in(plan, stage, pupil_count)
    budget.spend(pupils.size * seat_bytes)
    for pupil in pupils {
      is_last_chance = last_stages[pupil] == position
      seats.push(Seat { pupil, bit: bits.assign(pupil), is_last_chance })
    }

    for seat in seats[seat_starts[position]..] {
      if seat.is_last_chance { bits.unused.push(seat.bit) }
    }

    seat_starts.push(seats.size)
  }

  Frontier {
    width: Int(bits.count).ceil_div(word_bits),
    tally_mask: (u64(1) << tally_bits) - 1,
    seats,
    seat_starts,
  }
}

// Returns the seats of the stage at this position.
pub fn Frontier.seats_in(self, position: Int) -> [Seat] {
  @seats[@seat_starts[position]..@seat_starts[position + 1]]
}

fn pupils_in(plan: Plan, stage: Stage, pupil_count: Size) -> List<PupilId> {
  var pupils = List<PupilId>(), is_seen = List.filled(pupil_count, false)
  for team in stage.first_team..stage.end_team {
    for pupil in plan.teams.members(team) {
      if not replace(edit is_seen[pupil], true) { pupils.push(pupil) }
    }
  }

  pupils
}

type Bits { count: u32, by_pupil: Map<PupilId, u32> = Map(), unused: List<u32> = [] }

// Returns the pupil's bit, and picks one if they have none yet.
fn Bits.assign(edit self, pupil: PupilId) -> u32 {
  if @by_pupil.get(pupil) is some(assigned) { return assigned }

  bit = @unused.pop() else @count
  @count = max(@count, bit + 1)
  @by_pupil[pupil] = bit
  bit
}

pub inline fn has_bit(state: [u64], bit: u32) -> Bool {
  (state[bit / word_bits] >> (bit % word_bits)) & 1 == 1
}

pub inline fn set_bit(edit state: [u64], bit: u32) {
  state[bit / word_bits] |= u64(1) << (bit % word_bits)
}
