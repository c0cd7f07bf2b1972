// The pieces that the sheet and the key are both drawn with. Each is centered on the origin.
import markup
import vectors { Vec2, vec2 }
import ./hotel { Door, Picture }

pub type Point = Vec2<F64>

pub const ink = "#2b2622"
pub const faint = "#b9b2a6"
pub const frame_size = 42.0

pub table color(door: Door) -> Str {
  :red  => "#cf3430"
  :blue => "#2260b8"
}

pub fn number(x: F64) -> Text { x.to_fixed(1) }

pub fn at(place: Point, drawing: Html, scale: F64 = 1.0) -> Html {
  """
    <g transform="translate({number(place.x)} {number(place.y)}) scale({scale.to_fixed(3)})">{drawing}</g>

    """
}

// A line of text, with its baseline at the origin. `anchor` is start, middle or end.
pub fn label(words: Str, size: F64, anchor: Str = "middle", fill: Str = ink) -> Html {
  """
    <text font-size="{number(size)}" text-anchor="{anchor}" fill="{fill}">{words}</text>
    """
}

// A door has its initial on it, so that a black-and-white copy can still be solved.
pub fn door_icon(door: Door) -> Html {
  initial = at(vec2(0.0, 6.0), label(door.name[..1].upper_ascii(), 13.0, fill: "#fff"))
  """
    <g class="door {door.name}" font-family="Helvetica, Arial, sans-serif" font-weight="bold"><path d="M-9 13V-5a9 9 0 0 1 18 0V13z" fill="{color(door)}" stroke="#fff"/>{initial}</g>
    """
}

pub fn empty_frame() -> Html {
  `<rect x="-20" y="-20" width="40" height="40" rx="2" fill="#fff" stroke="#a9853f" stroke-width="2"/>`
}

pub fn framed(picture: Picture) -> Html {
  """
    <g class="picture {picture.name}">{empty_frame()}{painting(picture)}</g>
    """
}

// The paintings differ in outline and tone, and leave red and blue to the doors.
fn painting(picture: Picture) -> Html {
  match picture {
    :sun => """
      <circle r="8" fill="#f2b01e"/>
      <path d="M0-11v-5M0 11v5M-11 0h-5M11 0h5M8-8l3.5-3.5M8 8l3.5 3.5M-8 8l-3.5 3.5M-8-8l-3.5-3.5" stroke="#dd9408" stroke-width="2.4" stroke-linecap="round"/>
      """
    :moon => """
      <path d="M3-14A14 14 0 1 0 13 7A12 12 0 0 1 3-14z" fill="#6b559c"/>
      """
    :tree => """
      <path d="M-2 9h4v7h-4z" fill="#6d4a2b"/>
      <path d="M0-16L8-6H4L11 2H6L14 10H-14L-6 2H-11L-4-6H-8z" fill="#2f8148"/>
      """
    :fish => """
      <path d="M-16 0Q-5-16 8-2L15-9V9L8 2Q-5 16-16 0z" fill="#e67d22"/>
      <circle cx="-9" cy="-2" r="1.7" fill="#2b2622"/>
      """
    :boat => """
      <path d="M1-16V4H13zM-2-11V4H-11z" fill="#1f9a94"/>
      <path d="M-15 6H15L9 14H-9z" fill="#6d4a2b"/>
      """
    :bell => """
      <path d="M0-13C10-13 6 2 14 9H-14C-6 2-10-13 0-13z" fill="#f3e2ae" stroke="#55504a" stroke-width="2" stroke-linejoin="round"/>
      <circle cy="12" r="3.5" fill="#55504a"/><circle cy="-14" r="2.5" fill="#55504a"/>
      """
  }
}
