// Works out the next door from the clues and the sketch. It's never told the answer.
import ./choices { Choice, Clash, Wait, find_clash, waits }
import ./clashes { GuestStep }
import ./puzzle { Clues }
import ./sketch { Sketch }

// At a dead end, all of one step's choices clash, once the forced moves in `after` are made.
pub type Reason = clash(Clash) | dead_end(at: GuestStep, after: List<GuestStep>)

pub data Rejection { choice: Choice, reason: Reason }

// The one choice that's left for a waiting guest, and why each of the others is wrong.
pub data Deduction { wait: Wait, choice: Choice, rejections: List<Rejection> }

pub fn forced(sketch: Sketch, clues: Clues) -> Deduction? {
  first_deduction(
    sketch,
    clues,
    tried => find_clash(tried, clues).map(clash => Reason.clash(clash)),
  )
}

pub fn what_if(sketch: Sketch, clues: Clues) -> Deduction? {
  first_deduction(sketch, clues, tried => {
    if find_clash(tried, clues) is some(clash) { :clash(clash) } else { dead_end(tried, clues) }
  })
}

// Finds the first waiting guest with just one choice that, once it's drawn, meets no objection.
fn first_deduction(sketch: Sketch, clues: Clues, objection: fn(Sketch) -> Reason?) -> Deduction? {
  for wait in waits(sketch, clues.diaries) {
    var left = List<Choice>(), rejections = List<Rejection>()
    for choice in wait.choices(sketch) {
      if objection(wait.draw(choice, sketch)) is some(reason) {
        rejections.push(Rejection { choice, reason })
      } else {
        left.push(choice)
      }
    }

    if left is [choice] { return Deduction { wait, choice, rejections } }
  }

  none
}

// Makes forced moves until some guest has no choice left, or none is forced.
fn dead_end(start: Sketch, clues: Clues) -> Reason? {
  var sketch = start, after = List<GuestStep>()
  loop {
    if waits(sketch, clues.diaries).first_where(wait => is_stuck(wait, sketch, clues))
        is some(stuck) {
      return :dead_end(stuck.step, after)
    }

    move = try forced(sketch, clues)
    sketch = move.wait.draw(move.choice, sketch)
    after.push(move.wait.step)
  }
}

fn is_stuck(wait: Wait, sketch: Sketch, clues: Clues) -> Bool {
  wait.choices(sketch).all(choice => find_clash(wait.draw(choice, sketch), clues) is not none)
}
