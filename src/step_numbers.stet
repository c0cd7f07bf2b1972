// Which of a walk's steps go along each arrow.
import ./arrows { Arrow }
import ./hotel { Diary }

// `steps` are those that go through the arrow's door, counting from 1.
pub data NumberedArrow { arrow: Arrow, steps: List<Int> }

// Numbers each arrow, in order. One that the guest didn't take has no steps.
pub fn number_arrows(arrows: [Arrow], route: [Size], diary: Diary) -> List<NumberedArrow> {
  arrows.map(arrow => {
    var steps = List<Int>()
    for index, step in diary.steps {
      if route[index] == arrow.from and step.door == arrow.door { steps.push(index + 1) }
    }

    NumberedArrow { arrow, steps }
  })
}

pub fn NumberedArrow.is_taken(self) -> Bool { not @steps.is_empty() }

// The steps as they're written in a badge or a note, as in "2,3,4".
pub fn NumberedArrow.numbers(self) -> Text { @steps.map(step => "{step}").join(",") }
