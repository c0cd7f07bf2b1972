// The curves that show where the doors lead.
import markup
import math { pi }
import ./art { Point, number }
import ./bounds { Bounds }
import ./hotel { Door, Hotel }
import ./ring { Ring }

// A cubic Bézier curve, from a door to the base of its arrowhead. `angle` is where the door is on
// its room's wall, and `door_scale` is how large it's drawn.
pub data Arrow {
  from: Size,
  door: Door,
  angle: F64,
  door_scale: F64,
  curve: [Point; 4],
  tip: Point,
}

// One end of an arrow. `facing` is the way that it should go, and `angle` is its place on the wall.
// Both are measured from the way to the ring's center.
data End { from: Size, to: Size, door: Door, is_tip: Bool, facing: F64, angle: F64 }

// This keeps doors and arrowheads from covering each other.
const least_angle_apart = 0.5
const head_size = 14.0
const most_ends_at_full_size = 5.0

pub fn lay_out(hotel: Hotel) -> List<Arrow> {
  rooms = Ring { room_count: hotel.rooms.size }
  walls = List.filled_by(hotel.rooms.size, room => spread(ends_at(room, hotel)))
  var arrows = List<Arrow>()
  for from, room in hotel.rooms {
    for door in Door.all {
      to = room.behind(door)
      leaving = end_of(walls[from], from, door, is_tip: false)
      arriving = end_of(walls[to], from, door, is_tip: true)
      start = rooms.outside(from, leaving.angle, 0.0)
      tip = rooms.outside(to, arriving.angle, 1.0)
      pull = if from == to { 72.0 } else { 0.36 * (tip - start).length() }
      back = rooms.heading(to, arriving.aim(rooms.room_count))
      curve = [
        start,
        start + rooms.heading(from, leaving.aim(rooms.room_count)).scale(pull),
        tip + back.scale(max(pull, 2.0 * head_size)),
        tip + back.scale(head_size * scale_on(walls[to])),
      ]

      door_scale = scale_on(walls[from])
      arrows.push(Arrow { from, door, angle: leaving.angle, door_scale, curve, tip })
    }
  }

  arrows
}

// A crowded wall has smaller doors and arrowheads, closer together. At full size they'd reach so
// far round the room that the outer arrows would run along its wall, and under the doors.
fn scale_on(wall: [End]) -> F64 { min(1.0, most_ends_at_full_size / F64(wall.size)) }

fn end_of(wall: [End], from: Size, door: Door, is_tip: Bool) -> End {
  wall.first_where(end => end.from == from and end.door == door and end.is_tip == is_tip)
    else panic("each arrow has an end at both of its rooms")
}

// An end that's pushed along a crowded wall turns a little with it, which bows a pair of arrows
// apart. Unless it's a loop or goes next door, it may only turn inward, or it could hit a room.
fn End.aim(self, room_count: Size) -> F64 {
  if @from == @to { return @angle }
  turned = @angle.clamp(@facing - 0.3, @facing + 0.3)
  if are_neighbors(@from, @to, room_count) or turned.abs() < @facing.abs() {
    turned
  } else {
    @facing
  }
}

fn are_neighbors(one: Size, other: Size, room_count: Size) -> Bool {
  (one + 1) % room_count == other or (other + 1) % room_count == one
}

// The arrows that leave or enter a room, each facing the room at its other end.
fn ends_at(here: Size, hotel: Hotel) -> List<End> {
  var ends = List<End>()
  for from, room in hotel.rooms {
    for door in Door.all {
      to = room.behind(door)
      for is_tip in [false, true] {
        (near, far) = if is_tip { (to, from) } else { (from, to) }
        if near != here { continue }

        // Arrows keep to one side, so that a pair between the same rooms doesn't cross.
        facing = way_to(far, here, hotel.rooms.size)
        angle = facing + if is_tip { -0.01 } else { 0.01 }
        ends.push(End { from, to, door, is_tip, facing, angle })
      }
    }
  }

  ends
}

// A loop goes outside the ring. An arrow that skips a room bends inward to keep clear of it.
fn way_to(there: Size, here: Size, room_count: Size) -> F64 {
  if here == there { return pi }
  places = (there - here).floor_mod(room_count)
  straight = pi * (F64(places) / F64(room_count) - 0.5)
  if are_neighbors(here, there, room_count) { straight } else { 0.5 * straight }
}

// Pushes apart the ends that are too close, and keeps their order.
fn spread(take ends: List<End>) -> List<End> {
  ends.sort_by(end => end.angle)
  scale = scale_on(ends)
  for _ in 0..100 {
    for at in 1..ends.size {
      is_loop = ends[at - 1].from == ends[at - 1].to and ends[at].from == ends[at].to
      wanted = least_angle_apart * if is_loop { 1.6 } else { scale }
      overlap = wanted - (ends[at].angle - ends[at - 1].angle)
      if overlap > 0.0 {
        ends[at - 1].angle -= overlap / 2.0
        ends[at].angle += overlap / 2.0
      }
    }
  }

  ends
}

// `t` runs from 0 at the door to 1 at the arrowhead.
pub fn Arrow.point(self, t: F64) -> Point {
  [a, b, c, d] = @curve
  middle = b.mix(c, t)
  a.mix(b, t).mix(middle, t).mix(middle.mix(c.mix(d, t), t), t)
}

// Points along the whole curve, close enough together to stand for it.
pub fn Arrow.points(self) -> List<Point> { List.filled_by(41, step => @point(F64(step) / 40.0)) }

pub fn Arrow.line(self, color: Str, thickness: F64) -> Html {
  [a, b, c, d] = @curve
  """
    <path d="M{pair(a)}C{pair(b)} {pair(c)} {pair(d)}" fill="none" stroke="{color}" stroke-width="{number(thickness)}"/>
    """
}

// The two corners of the arrowhead, other than its tip.
fn Arrow.barbs(self) -> (Point, Point) {
  base = @curve[3]
  side = (@tip - base).perpendicular().scale(0.55)
  (base + side, base - side)
}

// Around the door, and around the arrowhead.
pub fn Arrow.end_bounds(self, rooms: Ring) -> [Bounds; 2] {
  (one, other) = @barbs()
  [rooms.door_bounds(@from, @angle, @door_scale), Bounds.of_triangle(@tip, one, other)]
}

fn Arrow.head(self, color: Str) -> Html {
  (one, other) = @barbs()
  """
    <path d="M{pair(@tip)}L{pair(one)} {pair(other)}z" fill="{color}"/>
    """
}

// The arrow in gray, without its door.
pub fn Arrow.faint(self) -> Html { Html.join([@line(art.faint, 1.5), @head(art.faint)]) }

// The arrow in its door's color, with the door.
pub fn Arrow.bold(self, rooms: Ring) -> Html {
  color = art.color(@door)
  Html.join([@line(color, 3.5), @head(color), rooms.draw_door(@from, @angle, @door, @door_scale)])
}

fn pair(point: Point) -> Text { "{number(point.x)},{number(point.y)}" }
