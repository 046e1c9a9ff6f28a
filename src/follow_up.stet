// The word that follows a mix-up, so that she sees the other sign while the tip is fresh.
import random { Rng }
import ./kana { Kana }
import ./lookalikes { are_alike }
import ./marks { Piece }
import ./word { Word }

// The piece is a mix-up, and this word has the sign that she took it for.
spec fn has_other_sign(word: Word, piece: Piece) -> Bool {
  piece.mark is some(mark)
    and mark.reading is :mistaken_for(other)
    and are_alike(mark.sign, other)
    and word.signs.has(other)
}

spec fn has_shown_sign(word: Word, piece: Piece) -> Bool {
  piece.mark is some(mark) and word.signs.has(mark.sign)
}

// None of the mix-ups in these pieces has a word to ask.
pub spec fn has_no_word(readable: [Word], last: Word?, pieces: [Piece]) -> Bool {
  every word in readable {
    word == last or every piece in pieces { not has_other_sign(word, piece) }
  }
}

// The word is for the leftmost mix-up that has one, and has both of its signs if any other does.
pub spec fn is_fitting(asked: Word, readable: [Word], last: Word?, pieces: [Piece]) -> Bool {
  readable.has(asked) and asked != last and any at, piece in pieces {
    has_other_sign(asked, piece)
      and has_no_word(readable, last, pieces[..at])
      and every word in readable {
        if word != last and has_other_sign(word, piece) and has_shown_sign(word, piece) {
          has_shown_sign(asked, piece)
        }
      }
  }
}

// `last` is the word that she has just answered, and `pieces` is its correction. Returns none if no
// mix-up in it has a word to ask.
pub fn choose_word(readable: [Word], last: Word?, pieces: [Piece], edit rng: Rng) -> Word? {
  claim if result is some(asked) {
    is_fitting(asked, readable, last, pieces)
  } else {
    has_no_word(readable, last, pieces)
  }

  for at, piece in pieces {
    invariant has_no_word(readable, last, pieces[..at])

    mix_up = piece.mark?.mix_up() else continue
    with_other = readable.filter(word => word.signs.has(mix_up.read_as) and word != last)
    with_both = with_other.filter(word => word.signs.has(mix_up.shown))
    if (rng.choice(with_both) else rng.choice(with_other)) is some(word) { return word }
  }

  none
}
