import ./arrows
import ./samples { doors, ring }

test "each door is numbered with the steps that go through it" {
  diary = ring().diary(doors("rbrrbb"))
  route = ring().route(diary.doors())
  steps = arrows.lay_out(ring()).map(arrow => steps_through(arrow, route, diary))
  expect "{steps}" == "[[1, 3], [], [4], [2], [], [5, 6]]"
}
