// Why each picture that isn't drawn yet needs a room that isn't either.
part of clashes

spec fn room_with(picture: Picture, hotel: Hotel) -> Size {
  hotel.rooms.find_where(room => room.picture == picture) else 0
}

proof fn pictures_need_rooms(
  sketch: Sketch,
  pictures: [Picture],
  diaries: [Diary],
  hotel: Hotel,
  names: [Size],
) {
  require sketch.shows(hotel, names), fits_all(hotel, diaries)
  require every at, picture in pictures {
    not pictures[..at].has(picture)
      and (every room in sketch.rooms { room.picture != picture })
      and any diary in diaries { diary.mentions(picture) }
  }

  claim sketch.rooms.size + pictures.size <= hotel.rooms.size

  // These rooms have other pictures than the drawn ones and each other, so they're all different.
  more = pictures.map(picture => room_with(picture, hotel))
  names_need_rooms(names + more, sketch.rooms.size + pictures.size, hotel)
}
