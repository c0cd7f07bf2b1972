// An upright rectangle around something that's drawn, for keeping other things off it.
import vectors { vec2 }
import ./art { Point }

pub data Bounds { low: Point, high: Point }

pub fn Bounds.around(center: Point, width: F64, height: F64) -> Bounds {
  half = vec2(width / 2.0, height / 2.0)
  Bounds { low: center - half, high: center + half }
}

pub fn Bounds.of_triangle(a: Point, b: Point, c: Point) -> Bounds {
  Bounds {
    low: vec2(min(a.x, min(b.x, c.x)), min(a.y, min(b.y, c.y))),
    high: vec2(max(a.x, max(b.x, c.x)), max(a.y, max(b.y, c.y))),
  }
}

pub fn Bounds.overlaps(self, other: Bounds) -> Bool {
  @low.x < other.high.x
    and other.low.x < @high.x
    and @low.y < other.high.y
    and other.low.y < @high.y
}

pub fn Bounds.holds(self, other: Bounds) -> Bool {
  @low.x <= other.low.x
    and other.high.x <= @high.x
    and @low.y <= other.low.y
    and other.high.y <= @high.y
}
