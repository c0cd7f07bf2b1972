// A solution in words. The printed text and the saved pages have these same lines.
import ./clashes { GuestStep }
import ./deduction { Reason, Rejection }
import ./solution { Kind, Move, level_of }
import ./wording { guest_name, room_name }

const line_width = 80

pub fn heading(moves: [Move]) -> Text { "Solution ({level_of(moves)})" }

pub const legend: List<Text> = [
  "Ada#3 is Ada's third step. Two steps disagree if they must enter the same room,",
  "but show different pictures. For a dead end, pencil in the choice and the forced",
  "moves listed: no choice is then left for that step. A given move is a hint.",
]

pub fn move_line(move: Move) -> Text {
  door = "{room_name(move.exit.room)} -{move.exit.door}-> {room_name(move.to)}"
  "{step_name(move.step)}: {door}{if move.is_new { " (new)" } else { "" }}, {kind_name(move.kind)}"
}

// The lines that go under a move's own, with their indents.
pub fn reason_lines(move: Move) -> List<Text> {
  move.rejections.flat_map(rejection => wrapped("  {rejection_words(rejection)}"))
}

fn step_name(step: GuestStep) -> Text { "{guest_name(step.guest)}#{step.number}" }

table kind_name(kind: Kind) -> Str {
  :forced  => "forced"
  :what_if => "what-if"
  :given   => "given"
}

fn rejection_words(rejection: Rejection) -> Text {
  choice: Text = if rejection.choice is :drawn(room) { room_name(room) } else { "new" }
  "not {choice}: {reason_words(rejection.reason)}"
}

fn reason_words(reason: Reason) -> Text {
  match reason {
    :clash(:too_many_rooms) => "too many rooms"
    :clash(:wrong_picture(step)) => "{step_name(step)} sees the wrong picture"
    :clash(:disagreement(one, other)) => "{step_name(one)} and {step_name(other)} disagree"
    :dead_end(step, after) if after.is_empty() => "dead end at {step_name(step)}"
    :dead_end(step, after) =>
      "dead end at {step_name(step)} after {after.map(step_name).join(", ")}"
  }
}

fn wrapped(line: Str) -> List<Text> {
  if line.size <= line_width { return [line] }
  (row, _) = line[..line_width + 1].cut_last(' ')
  [Text(row)] + wrapped("    {line[row.size + 1..]}")
}
