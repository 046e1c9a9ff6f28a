import sim
import ./kana { Kana }
import ./reference
import ./word { Word, glyphs }
import ./word_list { built_in }

fn accepts(text: Str, answer: Str) -> Bool { is_right(Word.parse(text).sounds(), answer) }

test "spellings from different systems can be mixed" {
  expect accepts("しち", each("shichi", "siti", "shiti", "sichi"))
  expect accepts("しゅっちょう", each("shutchou", "syuttyou", "shucchou"))
  expect accepts("しんぶん", each("shinbun", "shimbun", "sinnbunn"))
  expect accepts("こんにちは", each("konnichiwa", "konnichiha", "konnnitiha"))
}

test "n is accepted with or without a mark after it" {
  expect accepts("おんな", each("onna", "onnna", "on'na"))
  expect accepts("きんえん", each("kinen", "kin'en", "kinnenn"))
}

test "every sign has to be there, and nothing else" {
  expect not accepts("おんな", each("ona", "omna", "onnnna", ""))
  expect not accepts("きって", each("kite", "kitt", "kittee", "kitsute"))
  expect not accepts("とうきょう", each("tokyo", "toukiyou", "tookyoo"))
}

test "any choice of listed spellings is right" (signs: List<Kana>) {
  sounds = (Word.parse(glyphs(signs)) catch _ { return }).sounds()
  answer = sounds.map(sound => sound.spellings[Sim.below(sound.spellings.size)]).join("")
  expect is_right(sounds, answer)
}

test "the reference's answers are right, and nothing else that's a letter away from one" {
  set_time_limit(120s)
  texts = built_in.words.map(word => "{word}") + reference.entries.map(entry => entry.glyphs)
  for text in texts {
    sounds = Word.parse(text).sounds()
    answers = reference.answers_for(reference.sounds_of(text) else panic("it's not a word"))
    for right in answers {
      expect is_right(sounds, right)
      for at in 0..=right.size {
        for slip in ["", "a", "i", "u", "h", "m", "n", "t", "w", "y", "'", "?"] {
          for rest in [right[at..], right[min(at + 1, right.size)..]] {
            typed = "{right[..at]}{slip}{rest}"
            expect is_right(sounds, typed) == answers.has(typed)
          }
        }
      }
    }
  }
}
