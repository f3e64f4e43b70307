import ./helpers { ample_budget, one_project, plan_for }
import ./model { random_class }

fn frontier_for(file: Str, pupil_count: Size) -> Frontier? {
  var budget = ample_budget()
  Frontier.of(plan_for(file), pupil_count, edit budget)
}

fn width_for(pupil_count: Size, limits: Str) -> Size? {
  frontier_for(one_project(pupil_count, limits), pupil_count)?.width
}

test width_for {
  200, "size 1" => 1
  64, "size 64" => 1
  65, "size 65" => 2
  3, "size 4"   => none
}

test "a pupil has a bit to themselves until their last chance" {
  class = random_class(each(0..200))
  frontier = frontier_for(class.file(), class.wishes.size) else return
  var owners = Map<u32, PupilId>(), finished = Set<PupilId>()
  for position in 0..frontier.seat_starts.size - 1 {
    seats = frontier.seats_in(position)
    for seat in seats {
      expect not has_bit([frontier.tally_mask], seat.bit) and not finished.has(seat.pupil)
      expect owners.get_or_insert(seat.bit, seat.pupil) == seat.pupil
    }

    finished.extend(seats.filter(seat => seat.is_last_chance).map(seat => seat.pupil))
    owners.retain((_, pupil) => not finished.has(pupil))
  }

  expect finished.size == class.wishes.size
}

test "every seat is paid for" {
  var budget = ample_budget()
  frontier = Frontier.of(plan_for(one_project(6, "size 2")), 6, edit budget) else panic("it has 15")
  expect budget.used == frontier.seats.size * seat_bytes
}
