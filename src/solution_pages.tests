import ./clashes { GuestStep }
import ./deduction { Rejection }
import ./sketch { Exit }
import ./wiring { HotelSize }

// Nine rooms and a new one are more choices than any door has, and a map has only 20 doors to
// force.
test "the longest move fits on a page with the legend" {
  step = GuestStep { guest: 99, number: 24 }
  rejection = Rejection { choice: :drawn(0), reason: :dead_end(step, List.filled(20, step)) }
  move = Move {
    step,
    exit: Exit { room: 0, door: :blue },
    to: 9,
    is_new: true,
    kind: :what_if,
    rejections: List.filled(10, rejection),
  }

  expect svgs([move], Recipe { size: HotelSize { rooms: 10, pictures: 2 }, seed: 1 }).size == 1
}

test "words print at 9 points, even on a page that's shrunk as far as it may be" {
  size = art.number(text_size).to_float() else panic("a size isn't a number")
  expect size * least_scale * 210.0 / 848.0 >= 9.0 * 25.4 / 72.0
}
