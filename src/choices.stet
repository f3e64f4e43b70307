// One stage's choices, indexed so that those which suit a state can be found without trying them
// all. They're the stage's teams, counting from 0, and last of all the choice to take no team.
import ./bitmap_index { BitmapIndex }
import ./budget { Budget }
import ./frontier { Seat, has_bit, set_bit }
import ./plan { Stage }
import ./team_list { TeamList }

const word_bytes = 8
const id_bytes = 4

// The index's features. Every choice has the first, and each seat and each size adds more.
const any_choice: u32 = 0
inline fn with_seat(seat: Int) -> u32 { u32(1 + 2 * seat) }
inline fn without_seat(seat: Int) -> u32 { u32(2 + 2 * seat) }

inline fn other_than_size(seat_count: Size, position: Int) -> u32 {
  u32(1 + 2 * seat_count + position)
}

pub type Choices {
  seats: List<Seat>,
  sizes: List<Size>,
  index: BitmapIndex,
  // For each choice in turn, a state that has just its members' bits.
  pub readonly members: List<u64>,
  paid_bytes: Size,
  wanted: List<u32> = [],
}

pub fn Choices.new(
  teams: TeamList,
  stage: Stage,
  seats: [Seat],
  width: Size,
  edit budget: Budget,
) -> Choices {
  count = stage.end_team - stage.first_team + 1
  paid_bytes = count * (width * word_bytes + id_bytes)  // The ids are for the results of `find`.
  budget.spend(paid_bytes)

  var seat_of_pupil = List<Int>()
  for position, seat in seats {
    seat_of_pupil.grow_to(seat.pupil + 1, 0)
    seat_of_pupil[seat.pupil] = position
  }

  var members = List.filled(count * width, u64(0))
  feature_count = 1 + 2 * seats.size + stage.sizes.size
  index = BitmapIndex.new(count, feature_count, edit budget, (choice, edit features) => {
    team = stage.first_team + choice
    pupils: [u32] = if team < stage.end_team { teams.members(team) } else { [] }
    features[any_choice] = true
    for pupil in pupils {
      seat = seat_of_pupil[pupil]
      features[with_seat(seat)] = true
      set_bit(edit members[choice * width..][..width], seats[seat].bit)
    }

    for seat in 0..seats.size { features[without_seat(seat)] = not features[with_seat(seat)] }
    for position, size in stage.sizes {
      features[other_than_size(seats.size, position)] = pupils.size != size
    }
  })

  Choices { seats, sizes: stage.sizes, index, members, paid_bytes }
}

// Replaces `found` with the choices that place nobody twice, leave out nobody whose last chance
// this is, and are of a size that's accepted. They're in rising order.
pub inline fn Choices.find(
  edit self,
  state: [u64],
  edit found: List<u32>,
  accepts_size: fn(Size) -> Bool,
) {
  @wanted.clear()
  @wanted.push(any_choice)
  for position, seat in @seats {
    if has_bit(state, seat.bit) {
      @wanted.push(without_seat(position))
    } else if seat.is_last_chance {
      @wanted.push(with_seat(position))
    }
  }

  for position, size in @sizes {
    if not accepts_size(size) { @wanted.push(other_than_size(@seats.size, position)) }
  }

  @index.find(@wanted, edit found)
}

pub fn Choices.free(take self, edit budget: Budget) {
  budget.refund(@paid_bytes)
  (take @index).free(edit budget)
}
