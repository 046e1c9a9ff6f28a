// Which word to practice next, and when it's time for a new sign.
import random { Rng }
import ./kana { Kana }
import ./progress { Progress }
import ./word { Word }

// With fewer words than this, she'd learn the words' order and not their signs.
const min_words = 5

// She's ready for a new sign when the newest one is learned, and each of the others was right when
// she last read it. Asking for all of them to be learned at once would stall anyone who makes
// typos.
pub fn is_ready_for_more(readable: [Word], progress: Progress) -> Bool {
  claim if every word in readable {
    every sign in word.signs { progress.has_learned(sign) }
  } {
    result
  }

  readable.size < min_words or holding_back(signs_in(readable, progress), progress).is_empty()
}

// The signs that can be practiced, oldest first. One that's in no readable word yet is left out, so
// it holds nothing up.
fn signs_in(readable: [Word], progress: Progress) -> List<Kana> {
  progress.readings.keys().filter(sign => readable.any(word => word.signs.has(sign)))
}

fn holding_back(signs: [Kana], progress: Progress) -> List<Kana> {
  signs.filter(sign => {
    if sign == signs.last() { not progress.has_learned(sign) } else { progress.streak(sign) == 0 }
  })
}

// Both signs of a mix-up need work, since she has to see them close together to tell them apart.
fn needing_work(signs: [Kana], progress: Progress) -> List<Kana> {
  mix_ups = progress.mix_ups()
  signs.filter(sign => {
    not progress.has_learned(sign)
      or mix_ups.any(mix_up => mix_up.shown == sign or mix_up.read_as == sign)
  })
}

// Choosing a sign first, and then a word, gives a rare sign as many turns as a common one.
fn choose_sign(signs: [Kana], progress: Progress, edit rng: Rng) -> Kana? {
  roll = rng.below(10)
  if roll < 6 and rng.choice(holding_back(signs, progress)) is some(sign) { return sign }
  if roll < 8 and rng.choice(needing_work(signs, progress)) is some(sign) { return sign }
  rng.choice(signs)
}

// `recent` has the last few words, with the latest last. That one is repeated only if there's no
// other, and the rest only if the sign that's chosen has no other.
pub fn choose_word(readable: [Word], recent: [Word], progress: Progress, edit rng: Rng) -> Word {
  proved require not readable.is_empty() and progress.can_read(readable[0])
  claim never panics
  claim readable.has(result)

  sign = choose_sign(signs_in(readable, progress), progress, edit rng)
    else panic("a readable word has a sign that she has met")
  var choices = readable.filter(word => word.signs.has(sign) and not recent.has(word))
  if choices.is_empty() {
    choices = readable.filter(word => word.signs.has(sign) and word != recent.last())
  }

  if choices.is_empty() { choices = readable.filter(word => word != recent.last()) }
  rng.choice(choices) else readable[0]
}
