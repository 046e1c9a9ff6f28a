// Finds the cheapest way to cut an answer into the letters of each sign, and leftovers.
import ../answer { Answer }
import ../word { Word }
import ./costs { leftover_cost, sign_cost }
import ./place { Place }

// The longest spelling of a sign, with a typo in it.
const max_piece_size = 4

// The first piece of the cheapest division of what's left, and the cost of all of it.
data Step { cost: Int, end: Size, is_leftover: Bool }

// A piece that isn't marked yet.
pub data Cut { letters: Text, is_leftover: Bool }

// The cuts have every letter in order, and each sign has one of them.
pub spec fn is_division(cuts: [Cut], word: Word, answer: Answer) -> Bool {
  cuts.flat_map(cut => cut.letters.bytes) == answer.bytes
    and cuts.count(cut => not cut.is_leftover) == word.signs.size
}

pub fn cheapest_cuts(word: Word, answer: Answer) -> List<Cut> {
  claim is_division(result, word, answer)

  steps = cheapest_steps(word, answer)
  var cuts = List<Cut>(), at = 0, start = 0
  while at < word.signs.size or start < answer.size {
    invariant 0 <= at <= word.signs.size and 0 <= start <= answer.size
    invariant cuts.flat_map(cut => cut.letters.bytes) == answer.bytes[..start]
    invariant cuts.count(cut => not cut.is_leftover) == at
    decreases word.signs.size - at + answer.size - start

    step = steps[at][start] else panic("there's a step until the signs and letters run out")
    cuts.push(Cut { letters: answer[start..step.end], is_leftover: step.is_leftover })
    if not step.is_leftover { at += 1 }
    start = step.end
  }

  cuts
}

// A step uses up a sign or some letters, and no more than there are.
spec fn moves_on(step: Step?, word: Word, answer: Answer, at: Int, start: Int) -> Bool {
  taken = step else return true
  start <= taken.end <= answer.size
    and if taken.is_leftover { taken.end > start } else { at < word.signs.size }
}

// `result[at][start]` is the step for the signs from `at` and the letters from `start`. It's none
// only when both have run out.
fn cheapest_steps(word: Word, answer: Answer) -> List<List<Step?>> {
  claim every at, row in result {
    every start, step in row { moves_on(step, word, answer, at, start) }
  }

  var steps = List.filled(word.signs.size + 1, List<Step?>.filled(answer.size + 1, none))
  for at in reverse 0..=word.signs.size {
    for start in reverse 0..=answer.size {
      steps[at][start] = cheapest_step(word, answer, steps, at, start)
    }
  }

  steps
}

// `steps` already has the steps for every later sign and letter.
fn cheapest_step(word: Word, answer: Answer, steps: [List<Step?>], at: Size, start: Size) -> Step? {
  claim moves_on(result, word, answer, at, start)

  var choices = List<Step>()
  for end in reverse start..=min(start + max_piece_size, answer.size) {
    invariant every choice in choices { moves_on(choice, word, answer, at, start) }

    letters = answer[start..end]
    if at < word.signs.size {
      place = Place {
        word,
        at,
        before: answer[..start],
        after: answer[end..],
        previous_letters: none,
      }

      cost = sign_cost(place, letters) + (steps[at + 1][end]?.cost else 0)
      choices.push(Step { cost, end, is_leftover: false })
    }

    if end > start {
      cost = leftover_cost(letters, word.continues_sound(at)) + (steps[at][end]?.cost else 0)
      choices.push(Step { cost, end, is_leftover: true })
    }
  }

  choices.min_by(step => step.cost)
}
