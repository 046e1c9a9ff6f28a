// Divides a wrong answer among a word's signs, to find which of them were misread.
//
// Every way of dividing it has a cost, which is higher the less likely its mistakes are, and the
// cheapest is taken, unless two swapped letters explain the answer better. Each sign is then marked
// by the letters that it and its neighbors were given.
import ./answer { Answer, is_right, typed_after }
import ./kana { Kana }
import ./marking/costs { leftover_cost, sign_cost }
import ./marking/place { Place }
import ./marking/rules { is_fair, is_read_rightly, marks_in, typed_in }
import ./marks { Mark, Piece }
import ./swaps { find_swap, swapped }
import ./word { Word, glyphs }

// The longest spelling of a sign, with a typo in it.
const max_piece_size = 4

// The first piece of the cheapest division of what's left, and the cost of all of it.
data Step { cost: Int, end: Size, is_leftover: Bool }

// A piece that isn't marked yet.
data Cut { letters: Text, is_leftover: Bool }

pub fn divide(word: Word, answer: Answer) -> List<Piece> {
  claim terminates

  // No letter is lost, added or moved, and each sign gets one mark, in order.
  claim result.flat_map(piece => piece.letters.bytes) == answer.bytes
  claim marks_in(result).map(mark => mark.sign) == word.signs

  // Wherever the answer is cut, a sign is marked right exactly when its letters spell it.
  claim every at, mark in marks_in(result) {
    (mark.reading is :right) == is_read_rightly(word, typed_in(result), at)
  }

  // No neighbor can bring blame on a sign that's spelled in full, unless it's や, ゆ or よ, or earn
  // a sign credit for letters that aren't its own.
  claim every at, mark in marks_in(result) {
    typed_in(result).get(at) is some(letters) and is_fair(mark, letters)
  }

  cuts = likeliest_cuts(word, answer)
  marks = mark_signs(word, letters_by_sign(cuts))
  var pieces = List<Piece>(), at = 0
  for done, cut in cuts {
    invariant at == cuts[..done].count(earlier => not earlier.is_leftover) and at <= word.signs.size
    invariant typed_in(pieces)
      == cuts[..done].filter(earlier => not earlier.is_leftover).map(earlier => earlier.letters)
    invariant marks_in(pieces) == marks[..at]
    invariant pieces.flat_map(piece => piece.letters.bytes)
      == cuts[..done].flat_map(earlier => earlier.letters.bytes)

    var piece = Piece { letters: cut.letters, mark: none }
    if not cut.is_leftover {
      piece.mark = marks[at]
      at += 1
    }

    pieces.push(piece)
  }

  pieces
}

fn letters_by_sign(cuts: [Cut]) -> List<Text> {
  cuts.filter(cut => not cut.is_leftover).map(cut => cut.letters)
}

// `typed` has each sign's letters. The search couldn't tell a neighbor's letters from leftovers, as
// in "shyaku" for ひゃく, so its own readings aren't kept.
fn mark_signs(word: Word, typed: [Text]) -> List<Mark> {
  require typed.size == word.signs.size
  claim result.map(mark => mark.sign) == word.signs
  claim every at, mark in result { (mark.reading is :right) == is_read_rightly(word, typed, at) }

  var marks = List<Mark>()
  for at, sign in word.signs {
    before = typed_before(word, typed, at)
    after = typed_after(typed, at)
    reading = Place { word, at, before, after, is_divided: true }.judge(typed[at])
    marks.push(Mark { sign, reading })
  }

  marks
}

// Swapped letters are no guide to the next sign: "ih" for ひ doesn't end in a stem that よ could
// join.
fn typed_before(word: Word, typed: [Text], at: Size) -> Str {
  previous = word.signs.get(at - 1) else return ""
  letters = typed[at - 1]
  is_backward = letters.size == 2
    and (previous.spellings + previous.stems).any(own => own.bytes == swapped(letters, 0))
  if is_backward { "" } else { letters }
}

// The cuts have every letter in order, and each sign has one of them.
spec fn is_division(cuts: [Cut], word: Word, answer: Answer) -> Bool {
  cuts.flat_map(cut => cut.letters.bytes) == answer.bytes
    and cuts.count(cut => not cut.is_leftover) == word.signs.size
}

// The search judges each sign by the letters beside it, so a swap can mislead it: "ihyo" for ひよ
// ends like ひょ. No cost for a swap would mend that, and still leave "ahsi" for あし an extra h.
fn likeliest_cuts(word: Word, answer: Answer) -> List<Cut> {
  claim is_division(result, word, answer)

  cheapest = cut_like(word, answer, answer)
  around_swap = cut_around_swap(word, answer) else return cheapest
  marks = mark_signs(word, letters_by_sign(cheapest))
  is_blameless = marks.all(mark => mark.reading is :right)
  if is_blameless or is_one_misreading(marks, answer) { cheapest } else { around_swap }
}

// Whether she mistook or missed just one sign, and her answer is right for the word that she saw.
fn is_one_misreading(marks: [Mark], answer: Answer) -> Bool {
  if marks.count(mark => mark.reading is not :right) != 1 { return false }

  var signs = List<Kana>()
  for mark in marks {
    match mark.reading {
      :right => signs.push(mark.sign)
      :mistaken_for(other) => signs.push(other)
      :skipped => {}
      :garbled => return false
    }
  }

  seen = Word.parse(glyphs(signs)) catch _ { return false }
  is_right(seen.sounds(), answer)
}

// Returns none unless the answer is right but for two swapped letters of one sign.
fn cut_around_swap(word: Word, answer: Answer) -> List<Cut>? {
  claim if result is some(found) { is_division(found, word, answer) }

  swap_at = try find_swap(word.sounds(), answer)
  cuts = cut_like(word, answer, swapped(answer, swap_at).utf8_lossy())
  var end = 0
  for at, cut in cuts {
    end += cut.letters.size
    if end == swap_at + 1 { return none }  // The two letters belong to different signs.
    if end != swap_at + 2 { continue }

    // "tus" for つ is also tu and an extra letter, which counts against no sign.
    (own, extra) = (cut.letters[..cut.letters.size - 1], cut.letters[cut.letters.size - 1..])
    if word.signs[at].spellings.has(own) {
      halves = [Cut { ..cut, letters: own }, Cut { letters: extra, is_leftover: true }]
      return cuts[..at] + halves + cuts[at + 1..]
    }
  }

  cuts
}

// Cuts the answer at the places where it's cheapest to cut `model`.
fn cut_like(word: Word, answer: Answer, model: Answer) -> List<Cut> {
  require model.size == answer.size
  claim is_division(result, word, answer)

  steps = cheapest_steps(word, model)
  var cuts = List<Cut>(), at = 0, start = 0
  while at < word.signs.size or start < answer.size {
    invariant 0 <= at <= word.signs.size and 0 <= start <= answer.size
    invariant cuts.flat_map(cut => cut.letters.bytes) == answer.bytes[..start]
    invariant cuts.count(cut => not cut.is_leftover) == at
    decreases word.signs.size - at + answer.size - start

    step = steps[at][start] else panic("there's a step until the signs and letters run out")
    cuts.push(Cut { letters: answer[start..step.end], is_leftover: step.is_leftover })
    if not step.is_leftover { at += 1 }
    start = step.end
  }

  cuts
}

// A step uses up a sign or some letters, and no more than there are.
spec fn moves_on(step: Step?, word: Word, answer: Answer, at: Int, start: Int) -> Bool {
  taken = step else return true
  start <= taken.end <= answer.size
    and if taken.is_leftover { taken.end > start } else { at < word.signs.size }
}

// `result[at][start]` is the step for the signs from `at` and the letters from `start`. It's none
// only when both have run out.
fn cheapest_steps(word: Word, answer: Answer) -> List<List<Step?>> {
  claim every at, row in result {
    every start, step in row { moves_on(step, word, answer, at, start) }
  }

  var steps = List.filled(word.signs.size + 1, List<Step?>.filled(answer.size + 1, none))
  for at in reverse 0..=word.signs.size {
    for start in reverse 0..=answer.size {
      steps[at][start] = cheapest_step(word, answer, steps, at, start)
    }
  }

  steps
}

// `steps` already has the steps for every later sign and letter.
fn cheapest_step(word: Word, answer: Answer, steps: [List<Step?>], at: Size, start: Size) -> Step? {
  claim moves_on(result, word, answer, at, start)

  var choices = List<Step>()
  for end in reverse start..=min(start + max_piece_size, answer.size) {
    letters = answer[start..end]
    if at < word.signs.size {
      place = Place { word, at, before: answer[..start], after: answer[end..], is_divided: false }
      cost = sign_cost(place, letters) + (steps[at + 1][end]?.cost else 0)
      choices.push(Step { cost, end, is_leftover: false })
    }

    if end > start {
      cost = leftover_cost(letters, word.continues_sound(at)) + (steps[at][end]?.cost else 0)
      choices.push(Step { cost, end, is_leftover: true })
    }
  }

  choices.min_by(step => step.cost)
}
