// Where the rooms stand: in a ring, clockwise from the lobby at the top. The blank map and the key
// use the same places, which depend only on the number of rooms.
import markup
import math { tau }
import vectors { vec2 }
import ./art { Point, at, label }
import ./bounds { Bounds }
import ./hotel { Door, lobby }
import ./wording { room_name }

pub const room_radius = 48.0
pub const usual_name_size = 15.0

// Wherever a room's name is in the key, it has to print at 6 points. The rest allows for rounding
// in the file.
pub const least_name_points = 6.05

pub data Ring { room_count: Size, name_size: F64 = usual_name_size }

pub fn Ring.radius(self) -> F64 { 70.0 + 24.0 * F64(@room_count) }

// How far the key's map may reach from its center, with space for a loop outside any room.
pub fn Ring.reach(self) -> F64 { @radius() + room_radius + 64.0 }

pub fn Ring.bounds(self) -> Bounds {
  Bounds.around(vec2(0.0, 0.0), 2.0 * @reach(), 2.0 * @reach())
}

// The unit vector from a room toward the ring's center, turned clockwise by `angle`.
pub fn Ring.heading(self, room: Size, angle: F64) -> Point {
  turn = tau * F64(room) / F64(@room_count) + angle
  vec2(-turn.sin(), turn.cos())
}

pub fn Ring.center_of(self, room: Size) -> Point { @heading(room, 0.0).scale(-@radius()) }

// The point that's this far outside a room's wall.
pub fn Ring.outside(self, room: Size, angle: F64, distance: F64) -> Point {
  @center_of(room) + @heading(room, angle).scale(room_radius + distance)
}

fn Ring.door_place(self, room: Size, angle: F64, scale: F64) -> Point {
  @outside(room, angle, 5.0 * scale)
}

pub fn Ring.door_bounds(self, room: Size, angle: F64, scale: F64) -> Bounds {
  Bounds.around(@door_place(room, angle, scale), 18.0 * scale, 28.0 * scale)
}

pub fn Ring.room_bounds(self, room: Size) -> Bounds {
  Bounds.around(@center_of(room), 2.0 * room_radius, 2.0 * room_radius)
}

fn Ring.name_growth(self) -> F64 { @name_size - usual_name_size }

// Around a room's picture and name.
pub fn Ring.contents_bounds(self, room: Size) -> Bounds {
  name_width = 0.53 * @name_size * F64(room_name(room).size)
  Bounds.around(@center_of(room), max(40.0, name_width), 62.0 + @name_growth())
}

pub fn Ring.draw_door(self, room: Size, angle: F64, door: Door, scale: F64 = 1.0) -> Html {
  at(@door_place(room, angle, scale), art.door_icon(door), scale)
}

pub fn Ring.draw_room(self, room: Size, picture: Html, fill: Str = "#faf6ec") -> Html {
  thickness = if room == lobby { 4 } else { 2 }

  // A larger name moves up to where the room is wider, and the picture makes way. The lobby's name
  // is long enough to reach the doors below it, so there they both move further.
  lift = @name_growth() * if room == lobby { 0.8 } else { 0.4 }
  inside = [
    at(vec2(0.0, -9.0 - lift), picture),
    at(vec2(0.0, 28.0 - lift + 0.1 * @name_growth()), label(room_name(room), @name_size)),
  ]

  at(@center_of(room), """
    <g class="room"><circle r="{art.number(room_radius)}" fill="{fill}" stroke="{art.ink}" stroke-width="{thickness}"/>{Html.join(inside)}</g>
    """)
}
