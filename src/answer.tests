import sim
import ./kana { Kana }
import ./word { Word, glyphs }

fn accepts(text: Str, answer: Str) -> Bool { is_right(Word.parse(text).sounds(), answer) }

test "spellings from different systems can be mixed" {
  expect accepts("しち", each("shichi", "siti", "shiti", "sichi"))
  expect accepts("しゅっちょう", each("shutchou", "syuttyou", "shucchou"))
  expect accepts("しんぶん", each("shinbun", "shimbun", "sinnbunn"))
  expect accepts("こんにちは", each("konnichiwa", "konnichiha", "konnnitiha"))
}

test "n is accepted with or without a mark after it" {
  expect accepts("おんな", each("onna", "onnna", "on'na"))
  expect accepts("きんえん", each("kinen", "kin'en", "kinnenn"))
}

test "every sign has to be there, and nothing else" {
  expect not accepts("おんな", each("ona", "omna", "onnnna", ""))
  expect not accepts("きって", each("kite", "kitt", "kittee", "kitsute"))
  expect not accepts("とうきょう", each("tokyo", "toukiyou", "tookyoo"))
}

test "any choice of listed spellings is right" (signs: List<Kana>) {
  sounds = (Word.parse(glyphs(signs)) catch _ { return }).sounds()
  answer = sounds.map(sound => sound.spellings[Sim.below(sound.spellings.size)]).join("")
  expect is_right(sounds, answer)
}
