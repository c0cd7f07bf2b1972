// Reads diaries back out of an SVG file, by the classes of what's drawn.
import ./hotel { Diary }

// The names in the drawing's `picture NAME` and `door NAME` classes, in order.
pub fn icons(svg: Str) -> List<Text> {
  var names = List<Text>()
  for rest in svg.split_text(`class="`) {
    if rest.cut('"').0.cut(' ') is ("picture" | "door", some(name)) { names.push(name) }
  }

  names
}

// What a diary's strip has to show.
pub fn icons_of(diary: Diary) -> List<Text> {
  var names: List<Text> = [diary.lobby_picture.name]
  for step in diary.steps { names += [step.door.name, step.picture.name] }
  names
}
