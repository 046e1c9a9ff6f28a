// What she types for a word, and whether it's right.
import ./word { Sound, Word }

// Only Latin letters can be typed, so an answer can be cut anywhere.
pub type Answer = Text where it.is_ascii()

// What she types in place of a sign that she can't read.
pub const dont_know = "?"

// `typed` has each sign's letters. Returns those of all the signs after this one.
pub fn typed_after(typed: [Text], at: Size) -> Text {
  require at < typed.size
  claim result.bytes == typed[at + 1..].flat_map(letters => letters.bytes)

  typed[at + 1..].join("")
}

// The answer is one listed spelling of each sound, in order, and nothing more.
pub spec fn spells(sounds: [Sound], answer: [u8]) -> Bool {
  last = sounds.last() else return answer.size == 0
  any spelling in last.spellings {
    answer.ends_with(spelling.bytes)
      and spells(sounds[..sounds.size - 1], answer[..answer.size - spelling.size])
  }
}

// Where one sound ends isn't always plain, as in "onna" and "onnna", so this follows every way at
// once. `can_end[n]` says whether the first n letters spell the sounds so far.
pub fn is_right(sounds: [Sound], answer: [u8]) -> Bool {
  claim result == spells(sounds, answer)

  var can_end = List.filled_by(answer.size + 1, end => end == 0)
  for at, sound in sounds {
    invariant every end in 0..=answer.size { can_end[end] == spells(sounds[..at], answer[..end]) }

    can_end = List.filled_by(answer.size + 1, end => sound.spellings.any(spelling => {
      answer[..end].ends_with(spelling.bytes) and can_end[end - spelling.size]
    }))
  }

  can_end[answer.size]
}

// No word is impossible: the spelling that a correction shows is a right answer.
pub proof fn usual_spelling_is_right(word: Word) {
  claim spells(word.sounds(), word.usual_spelling().bytes)

  first_spellings_are_right(word.sounds())
}

proof fn first_spellings_are_right(sounds: [Sound]) {
  require every sound in sounds { sound.spellings.size > 0 }
  claim spells(sounds, sounds.flat_map(sound => sound.spellings[0].bytes))

  if sounds.size > 0 { first_spellings_are_right(sounds[..sounds.size - 1]) }
}
