// Shortest walks: to a room, or to where two maps first show different pictures.
import ./hotel { Door, Hotel }

// Returns a shortest walk from `start` to a place that `is_goal` accepts, if there is one.
fn shortest_walk<Place: Key + Plain>(
  start: Place,
  behind: fn(Place, Door) -> Place,
  is_goal: fn(Place) -> Bool,
) -> List<Door>? {
  var seen = Set.of([start]), queue = Deque<(Place, List<Door>)>()
  queue.push_back((start, []))
  while queue.pop_front() is some((place, walk)) {
    if is_goal(place) { return walk }
    for door in Door.all {
      next = behind(place, door)
      if not seen.has(next) {
        seen.add(next)
        queue.push_back((next, walk + [door]))
      }
    }
  }

  none
}

pub fn walk_to(hotel: Hotel, from: Size, is_goal: fn(Size) -> Bool) -> List<Door>? {
  shortest_walk(from, (room, door) => hotel.rooms[room].behind(door), is_goal)
}

// Two guests start in these two rooms and take the same doors. Returns a shortest walk after which
// they see different pictures, or none if they never do.
pub fn telling_walk(one: Hotel, one_room: Size, other: Hotel, other_room: Size) -> List<Door>? {
  shortest_walk(
    (one_room, other_room),
    ((here, there), door) => (one.rooms[here].behind(door), other.rooms[there].behind(door)),
    ((here, there)) => one.rooms[here].picture != other.rooms[there].picture,
  )
}
