// Works out the next door from the clues and the sketch. It's never told the answer.
import ./choices { Choice, Wait, waits }
import ./clashes { Clash, GuestStep, find_clash }
import ./clues { Clues, is_possible }
import ./hotel { Hotel }
import ./sketch { Sketch }

// At a dead end, all of one step's choices clash, once the forced moves in `after` are made.
pub type Reason = clash(Clash) | dead_end(at: GuestStep, after: List<GuestStep>)

pub data Rejection { choice: Choice, reason: Reason }

// The one choice that's left for a waiting guest, and why each of the others is wrong.
pub data Deduction { wait: Wait, choice: Choice, rejections: List<Rejection> }

// No way of finishing the sketch gives a possible map.
pub spec fn is_hopeless(sketch: Sketch, clues: Clues) -> Bool {
  every hotel: Hotel {
    every names: List<Size> {
      if sketch.shows(hotel, names) { not is_possible(hotel, clues) }
    }
  }
}

// The sketch is hopeless, and what a clash says is so however the sketch is finished.
pub spec fn Reason.rules_out(self, sketch: Sketch, clues: Clues) -> Bool {
  is_hopeless(sketch, clues)
    and if self is :clash(clash) {
      every hotel: Hotel {
        every names: List<Size> {
          if sketch.shows(hotel, names) { clash.holds(hotel, clues) }
        }
      }
    }
}

// On every possible map that the sketch shows, the choice is right and the rejected ones are wrong.
pub spec fn Deduction.follows_from(self, sketch: Sketch, clues: Clues) -> Bool {
  @wait.is_on(sketch, clues.diaries) and every hotel: Hotel {
    every names: List<Size> {
      if sketch.shows(hotel, names) and is_possible(hotel, clues) {
        @choice == @wait.right_choice(hotel, names)
          and every rejection in @rejections { rejection.choice != @choice }
      }
    }
  }
}

pub fn forced(sketch: Sketch, clues: Clues) -> Deduction? {
  claim if result is some(found) { found.follows_from(sketch, clues) }

  first_deduction(
    sketch,
    clues,
    tried => find_clash(tried, clues).map(clash => Reason.clash(clash)),
  )
}

pub fn what_if(sketch: Sketch, clues: Clues) -> Deduction? {
  claim if result is some(found) { found.follows_from(sketch, clues) }

  first_deduction(sketch, clues, tried => {
    if find_clash(tried, clues) is some(clash) { :clash(clash) } else { dead_end(tried, clues) }
  })
}

// Finds the first waiting guest with just one choice that, once it's drawn, meets no objection.
fn first_deduction(sketch: Sketch, clues: Clues, objection: fn(Sketch) -> Reason?) -> Deduction? {
  proved require every tried: Sketch {
    if objection(tried) is some(reason) { reason.rules_out(tried, clues) }
  }

  claim if result is some(found) { found.follows_from(sketch, clues) }
  claim if result is some(found) {
    every rejection in found.rejections {
      rejection.reason.rules_out(found.wait.draw(rejection.choice, sketch), clues)
    }
  }

  for wait in waits(sketch, clues.diaries) {
    var left = List<Choice>(), rejections = List<Rejection>()
    all_choices = wait.choices(sketch)
    for at, choice in all_choices {
      // The right choice is kept, and never rejected.
      invariant every hotel: Hotel {
        every names: List<Size> {
          if sketch.shows(hotel, names) and is_possible(hotel, clues) {
            (if all_choices[..at].has(wait.right_choice(hotel, names)) {
              left.has(wait.right_choice(hotel, names))
            })
              and every rejection in rejections {
                rejection.choice != wait.right_choice(hotel, names)
              }
          }
        }
      }

      if objection(wait.draw(choice, sketch)) is some(reason) {
        rejections.push(Rejection { choice, reason })
      } else {
        left.push(choice)
      }
    }

    if left is [choice] { return Deduction { wait, choice, rejections } }
  }

  none
}

// Makes forced moves until some guest has no choice left, or none is forced.
fn dead_end(start: Sketch, clues: Clues) -> Reason? {
  claim if result is some(reason) { reason is :dead_end(_, _) and is_hopeless(start, clues) }

  var sketch = start, after = List<GuestStep>()
  loop {
    invariant if is_hopeless(sketch, clues) { is_hopeless(start, clues) }

    if waits(sketch, clues.diaries).first_where(wait => is_stuck(wait, sketch, clues))
        is some(stuck) {
      return :dead_end(stuck.step, after)
    }

    move = try forced(sketch, clues)
    sketch = move.wait.draw(move.choice, sketch)
    after.push(move.wait.step)
  }
}

fn is_stuck(wait: Wait, sketch: Sketch, clues: Clues) -> Bool {
  claim if result and wait.is_on(sketch, clues.diaries) { is_hopeless(sketch, clues) }

  wait.choices(sketch).all(choice => find_clash(wait.draw(choice, sketch), clues) is not none)
}
