// The daily review: which signs are left in it, and which word to ask for them.
import random { Rng }
import ./kana { Kana }
import ./progress { Progress }
import ./schedule { Day }
import ./word { Word }

// She's in review while there are any. A due sign that's in no readable word holds nothing up.
pub fn signs_left(readable: [Word], progress: Progress, today: Day) -> List<Kana> {
  Kana.all.filter(sign => {
    progress.is_due(sign, today) and readable.any(word => word.signs.has(sign))
  })
}

// The word with the lowest rank is asked first. Returns none if the word has no due sign.
fn rank(word: Word, progress: Progress, today: Day) -> ((Bool, Int), Int)? {
  var due = List<Kana>()
  for sign in word.signs {
    if progress.is_due(sign, today) { _ = due.push_unique(sign) }
  }

  most_urgent = try due.map(sign => progress.schedule.slot(sign, today).urgency()).min()
  (most_urgent, -due.size)
}

// `last` is the word that she has just answered. Returns none if an ordinary word should come.
pub fn choose_word(
  readable: [Word],
  last: Word?,
  progress: Progress,
  today: Day,
  edit rng: Rng,
) -> Word? {
  var best: ((Bool, Int), Int)? = none, choices = List<Word>()
  for word in readable {
    if word == last { continue }
    ranked = rank(word, progress, today) else continue
    if best is some(lowest) and lowest < ranked { continue }
    if best != ranked { (best, choices) = (ranked, []) }
    choices.push(word)
  }

  if rng.choice(choices) is some(word) { return word }

  // This sign has come due since she answered its only word, before midnight. With another word
  // between, the review would take two words for one sign.
  if signs_left(readable, progress, today) is [only]
      and progress.schedule.slot(only, today).gap > 0 {
    return readable.first_where(word => word.signs.has(only))
  }

  none
}
