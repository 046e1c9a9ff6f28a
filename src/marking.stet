// Divides a wrong answer among a word's signs, to find which of them were misread.
import ./answer { Answer, typed_after }
import ./marking/place { Place }
import ./marking/rules { is_fair, is_read_rightly, marks_in, typed_in }
import ./marking/search { Cut, cheapest_cuts }
import ./marking/swaps
import ./marks { Mark, Piece }
import ./word { Word }

// Cuts the answer where that costs least, and marks each sign by the letters that it and its
// neighbors were given. If two swapped letters explain the answer better than those marks do, it's
// cut and marked again.
pub fn divide(word: Word, answer: Answer) -> List<Piece> {
  claim terminates

  // No letter is lost, added or moved, and each sign gets one mark, in order.
  claim result.flat_map(piece => piece.letters.bytes) == answer.bytes
  claim marks_in(result).map(mark => mark.sign) == word.signs

  // Wherever the answer is cut, a sign is marked right exactly when its letters spell it.
  claim every at, mark in marks_in(result) {
    (mark.reading is :right) == is_read_rightly(word, typed_in(result), at)
  }

  // No neighbor can bring blame on a sign that's spelled in full, unless it's や, ゆ or よ, or earn
  // a sign credit for letters that aren't its own.
  claim every at, mark in marks_in(result) {
    typed_in(result).get(at) is some(letters) and is_fair(mark, letters)
  }

  cuts = cheapest_cuts(word, answer)
  marks = mark_signs(word, letters_by_sign(cuts))
  if swaps.likelier_cuts(word, answer, marks) is some(likelier) {
    return pieces_of(likelier, mark_signs(word, letters_by_sign(likelier)))
  }

  pieces_of(cuts, marks)
}

fn letters_by_sign(cuts: [Cut]) -> List<Text> {
  cuts.filter(cut => not cut.is_leftover).map(cut => cut.letters)
}

// `typed` has each sign's letters. The search couldn't tell a neighbor's letters from leftovers, as
// in "shyaku" for ひゃく, so its own readings aren't kept.
fn mark_signs(word: Word, typed: [Text]) -> List<Mark> {
  require typed.size == word.signs.size
  claim result.map(mark => mark.sign) == word.signs
  claim every at, mark in result { (mark.reading is :right) == is_read_rightly(word, typed, at) }

  var marks = List<Mark>()
  for at, sign in word.signs {
    before = swaps.typed_before(word, typed, at)
    after = typed_after(typed, at)
    place = Place { word, at, before, after, previous_letters: typed.get(at - 1) }
    marks.push(Mark { sign, reading: place.judge(typed[at]) })
  }

  marks
}

// Gives the marks, in order, to the cuts that aren't leftovers.
fn pieces_of(cuts: [Cut], marks: [Mark]) -> List<Piece> {
  proved require cuts.count(cut => not cut.is_leftover) == marks.size
  claim result.flat_map(piece => piece.letters.bytes) == cuts.flat_map(cut => cut.letters.bytes)
  claim marks_in(result) == marks and typed_in(result) == letters_by_sign(cuts)

  var pieces = List<Piece>(), at = 0
  for done, cut in cuts {
    invariant at == cuts[..done].count(earlier => not earlier.is_leftover) and at <= marks.size
    invariant typed_in(pieces)
      == cuts[..done].filter(earlier => not earlier.is_leftover).map(earlier => earlier.letters)
    invariant marks_in(pieces) == marks[..at]

    var piece = Piece { letters: cut.letters, mark: none }
    if not cut.is_leftover {
      piece.mark = marks[at]
      at += 1
    }

    pieces.push(piece)
  }

  pieces
}
