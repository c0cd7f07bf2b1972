import ./model
import ./samples { diaries_of, ring, thinner }
import ./wiring { HotelSize, wire }

test "by trying every map, the diaries are enough and nothing is spare" {
  var rng = random.new(each(0..20))
  answer = wire(HotelSize { rooms: 3, pictures: 2 }, edit rng)
  var diaries = gather(answer, edit rng)
  expect not model.has_rival(answer, diaries)

  trim(answer, edit diaries)
  expect model.fits(answer.rooms, diaries) and not model.has_rival(answer, diaries)
  expect thinner(diaries).all(fewer => model.has_rival(answer, fewer))
}

test "in larger hotels too, nothing is spare" {
  var rng = random.new(each(0..5))
  answer = wire(HotelSize { rooms: each(4..=7), pictures: each(2..=3) }, edit rng)
  var diaries = gather(answer, edit rng)
  trim(answer, edit diaries)
  expect find_rival(answer, diaries) is none
  for fewer in thinner(diaries) {
    rival = find_rival(answer, fewer) else panic("a clue was spare")
    expect rival.rooms.size <= answer.rooms.size and model.fits(rival.rooms, fewer)
    expect not model.is_same_map(rival.rooms, answer.rooms)
  }
}

test "trimming drops empty and repeated diaries" {
  needed = diaries_of(ring(), ["rrbrrr", "rbrr", "brr", "bb"])
  var once = copy needed, padded = needed + diaries_of(ring(), ["", "rbrr", "rr"])
  trim(ring(), edit once)
  trim(ring(), edit padded)
  expect padded == once
}
