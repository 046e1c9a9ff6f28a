// The word that follows a mix-up, so that she sees the other sign while the tip is fresh.
import random { Rng }
import ./kana { Kana }
import ./lookalikes { are_alike }
import ./marking { Piece }
import ./word { Word }

// `last` is the word that she has just answered, and `pieces` is its correction. Returns none if no
// mix-up in it has a word to ask.
pub fn choose_word(readable: [Word], last: Word?, pieces: [Piece], edit rng: Rng) -> Word? {
  for piece in pieces {
    (shown, read_as) = mix_up_in(piece) else continue
    with_other = readable.filter(word => word.signs.has(read_as) and word != last)
    with_both = with_other.filter(word => word.signs.has(shown))
    if (rng.choice(with_both) else rng.choice(with_other)) is some(word) { return word }
  }

  none
}

// The sign that she was shown, and the lookalike that she took it for.
fn mix_up_in(piece: Piece) -> (Kana, Kana)? {
  mark = try piece.mark
  :mistaken_for(other) = mark.reading else return none
  if are_alike(mark.sign, other) { (mark.sign, other) } else { none }
}
