// The daily review: which signs are left in it, which word to ask for them, and how it went.
import random { Rng }
import ./kana { Kana }
import ./progress { Progress }
import ./schedule { Day, DueDay, Urgency, date_text }
import ./word { Word }

pub data NextReview { day: DueDay, signs: Size }

pub NextReview is Shown {
  fn text(self) -> Text {
    "Next review: {@signs.with_noun("sign", "signs")} on {date_text(@day)}."
  }
}

// The due signs that she has answered since the last card, and those of them that had gap 0.
pub type Tally { pub readonly answered: List<Kana> = [], pub readonly forgotten: List<Kana> = [] }

pub data Summary { answered: Size, forgotten: List<Kana>, next: NextReview }

// She's in review while there are any. A due sign that's in no readable word holds nothing up.
pub fn signs_left(readable: [Word], progress: Progress, today: Day) -> List<Kana> {
  claim result.size == Kana.all.count(
    sign => progress.is_due(sign, today) and any word in readable { word.signs.has(sign) }
  )
  claim every sign: Kana {
    result.has(sign)
      == (progress.is_due(sign, today) and any word in readable { word.signs.has(sign) })
  }

  prove every sign: Kana { Kana.all[Int(sign)] == sign }
  Kana.all.filter(sign => {
    progress.is_due(sign, today) and readable.any(word => word.signs.has(sign))
  })
}

pub spec fn has_due_sign(word: Word, progress: Progress, today: Day) -> Bool {
  any sign in word.signs { progress.is_due(sign, today) }
}

// The lowest is asked first: it has the most urgent sign, and then the most different due signs.
type Rank = (Urgency, Int)

fn rank(word: Word, progress: Progress, today: Day) -> Rank? {
  claim (result is not none) == has_due_sign(word, progress, today)

  var due = List<Kana>()
  for at, sign in word.signs {
    invariant due.is_empty()
      == every earlier in word.signs[..at] { not progress.is_due(earlier, today) }

    if progress.is_due(sign, today) { _ = due.push_unique(sign) }
  }

  most_urgent = try due.map(sign => progress.schedule.slot(sign, today).urgency()).min()
  (most_urgent, -due.size)
}

// `last` is the word that she has just answered. Returns none if an ordinary word should come.
pub fn choose_word(
  readable: [Word],
  last: Word?,
  progress: Progress,
  today: Day,
  edit rng: Rng,
) -> Word? {
  claim if result is some(word) {
    readable.has(word) and has_due_sign(word, progress, today)
  } else {
    every word in readable { word == last or not has_due_sign(word, progress, today) }
  }

  var best: Rank? = none, choices = List<Word>()
  for at, word in readable {
    invariant every choice in choices {
      readable.has(choice) and has_due_sign(choice, progress, today)
    }

    invariant choices.is_empty() == (best is none)
    invariant best is not none or every earlier in readable[..at] {
      earlier == last or not has_due_sign(earlier, progress, today)
    }

    if word == last { continue }
    ranked = rank(word, progress, today) else continue
    if best is some(lowest) and lowest < ranked { continue }
    if best != ranked { (best, choices) = (ranked, []) }
    choices.push(word)
  }

  if rng.choice(choices) is some(word) { return word }

  // This sign has come due since she answered its only word, before midnight. With another word
  // between, the review would take two words for one sign.
  if signs_left(readable, progress, today) is [only]
      and progress.schedule.slot(only, today).gap > 0 {
    return readable.first_where(word => word.signs.has(only))
  }

  none
}

// The earliest due day among the signs of these words. Returns none if there are no words.
pub fn next_review(readable: [Word], progress: Progress, today: Day) -> NextReview? {
  signs = Set.of(readable.flat_map(word => word.signs))
  days = signs.map(sign => progress.schedule.slot(sign, today).due)
  day = try days.min()
  NextReview { day, signs: days.count(other => other == day) }
}

// The line that stays on the terminal when she quits. Returns none if no word is readable.
pub fn parting_line(words: [Word], progress: Progress, today: Day) -> Text? {
  readable = words.filter(word => progress.can_read(word))
  left = signs_left(readable, progress, today).size
  if left > 0 { return "Still to review: {left.with_noun("sign", "signs")}." }
  "{try next_review(readable, progress, today)}"
}

pub fn Tally.new() -> Tally { Tally {} }

// Counts an answer to this word, from her progress before it and after it.
pub fn Tally.add(edit self, word: Word, before: Progress, after: Progress, today: Day) {
  for sign in word.signs {
    if not before.is_due(sign, today) { continue }
    _ = @answered.push_unique(sign)
    if before.schedule.slot(sign, today).gap == 0 or after.schedule.slot(sign, today).gap == 0 {
      _ = @forgotten.push_unique(sign)
    }
  }
}

// Ends the tally, and starts the next one. Returns none if she has answered no due sign.
pub fn Tally.close(edit self, readable: [Word], progress: Progress, today: Day) -> Summary? {
  if @answered.is_empty() { return none }
  next = try next_review(readable, progress, today)
  Tally { answered, forgotten } = replace(edit self, Tally.new())
  Summary { answered: answered.size, forgotten, next }
}
