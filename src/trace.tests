import random
import vectors { vec2 }
import ./arrows
import ./hotel { Door }
import ./page
import ./samples { longest_diary }
import ./wiring { HotelSize, wire }

// The longest that a walk can be. It goes round and round, so that one door can have many steps.
fn circling_walk(edit rng: random.Rng) -> List<Door> {
  most_rounds = [1, 4, longest_diary][rng.below(3)]
  var walk = List<Door>()
  while walk.size < longest_diary {
    round = List.filled_by(1 + rng.below(4), _ => Door.all[rng.below(2)])
    for _ in 0..=rng.below(most_rounds) { walk += round }
  }

  walk[..longest_diary]
}

// The map is 400 wide, on a page that's shrunk as far as it may be.
fn map_scale(rooms: Ring) -> F64 { 400.0 / (2.0 * rooms.reach()) }
fn most_units_per_point(rooms: Ring) -> F64 { page.units_per_point / (0.88 * map_scale(rooms)) }

// The numbers in each text that has nothing else, other than a room's name or the word "steps".
fn steps_shown(map: Html) -> List<Int> {
  texts = map.text().split_text("</text>").map(before => before.cut_last('>').1 else "")
  texts
    .flat_map(
      text => text
        .trim_prefix("steps ")
        .trim_prefix("step ")
        .split(',')
        .filter_map(part => part.to_int())
    )
    .filter(step => step < 100)
}

fn expect_each_step_once(size: HotelSize, seed: u32) {
  var rng = random.new(seed)
  answer = wire(size, edit rng)
  rooms = Ring { room_count: size.rooms }
  diary = answer.diary(circling_walk(edit rng))
  map = draw(answer, arrows.lay_out(answer), diary, rooms, most_units_per_point(rooms))
  expect steps_shown(map).sorted() == List.filled_by(longest_diary, index => index + 1)
}

test "each step of any walk is shown once, on its arrow or in a note" (size: HotelSize, seed: u32) {
  expect_each_step_once(size, seed)
}

test "there's space for 12 steps or more through one door, even if the ring is full of other numbers" {
  expect_each_step_once(HotelSize { rooms: 10, pictures: 2 }, each(1870, 3679, 6155, 70565))
}

// Of 400,000 such walks, none needed notes on over four doors.
test "a map has space for notes on a walk's eight busiest doors" (size: HotelSize, seed: u32) {
  var rng = random.new(seed)
  answer = wire(size, edit rng)
  diary = answer.diary(circling_walk(edit rng))
  route = answer.route(diary.doors())
  all_arrows = arrows.lay_out(answer)
  by_steps = number_arrows(all_arrows, route, diary)
    .filter(numbered => numbered.is_taken())
    .sorted_by(numbered => -numbered.steps.size)

  rooms = Ring { room_count: size.rooms }
  drawn = drawn_before_notes(all_arrows, [], rooms)
  placed = notes.lay_out(by_steps.first_items(8), drawn, most_units_per_point(rooms))
  expect placed.size == by_steps.first_items(8).sum(numbered => numbered.steps.size.ceil_div(8))

  // The walk's heading reaches 8 into the map.
  inside = Bounds.around(vec2(0.0, 0.0), 384.0 / map_scale(rooms), 384.0 / map_scale(rooms))
  for index, note in placed {
    others = drawn.keep_clear + placed[..index].map(other => other.bounds())
    expect inside.holds(note.bounds()) and not others.any(other => other.overlaps(note.bounds()))
  }
}
