import ./arrows
import ./samples { doors, ring }

test "each door is numbered with the steps that go through it" {
  diary = ring().diary(doors("rbrrbb"))
  numbered = number_arrows(arrows.lay_out(ring()), ring().route(diary.doors()), diary)
  expect "{numbered.map(one => copy one.steps)}" == "[[1, 3], [], [4], [2], [], [5, 6]]"
  expect numbered[0].numbers() == "1,3"
}
