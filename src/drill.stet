// The drill: meeting a sign, reading a word, seeing what went wrong, and ending a review.
import random { Rng }
import ./answer { Answer, is_right, spells }
import ./follow_up
import ./kana { Kana }
import ./marking { divide }
import ./marks { Mark, Piece }
import ./order { gain, next_sign }
import ./practice
import ./progress { Progress, streak_to_learn }
import ./review { Summary, Tally, has_due_sign }
import ./schedule { Day }
import ./word { Word }

const recent_words_kept = 8
const examples_shown = 4

// `examples` has the first few of the words that the sign unlocks.
pub data Lesson { sign: Kana, unlocked: Size, examples: List<Word> }

pub type Stage = meeting(Lesson) | reading(Word) | correcting(Word, List<Piece>) | reviewed(Summary)

pub type Words = List<Word> where not it.is_empty()

pub type Drill {
  pub readonly words: Frozen<Words>,
  pub readonly progress: Progress,
  pub readonly stage: Stage,
  pub readonly readable_count: Size,
  // How many due signs she could practice when the word was chosen. It's 0 outside a review.
  pub readonly left_to_review: Size,
  tally: Tally,
  recent: List<Word>,
  rng: Rng,
}
  // A practice word has only signs that have been introduced.
  claim if @stage is :reading(word) {
    every sign in word.signs { @progress.readings.has(sign) }
  }

  // A correction is of the latest word, which is from the list, and its misread signs have started
  // their runs again. So no lesson is overdue when a word follows a mix-up.
  claim if @stage is :reading(word) { @words.value.has(word) }
  claim if @stage is :correcting(word, pieces) {
    @recent.last() == word
      and @words.value.has(word)
      and @progress.can_read(word)
      and every sign: Kana {
        if is_blamed(sign, pieces) { word.signs.has(sign) and @progress.streak(sign) == 0 }
      }
  }

  // The sign on offer is new, some word needs it, and no other would unlock more words.
  claim if @stage is :meeting(lesson) { is_best(lesson.sign, @words.value, @progress) }

  // The counts that she's shown are true.
  claim @readable_count == @words.value.count(word => @progress.can_read(word))
  claim if @stage is :meeting(lesson) {
    lesson.unlocked == gain(lesson.sign, @words.value, @progress)
  }

  // Only a review keeps her on words that she has mastered, while others are still out of reach.
  claim if @stage is :reading(_) and @left_to_review == 0 {
    not is_overdue(@words.value, @progress)
  }
  claim every method { @words.value == old @words.value }

  // No sign is ever forgotten, and only an answer changes its readings or its due day.
  claim every method {
    every sign: Kana {
      if (old @progress).has_met(sign) { @progress.has_met(sign) }
    }
  }

  claim every method except [submit] { @progress.keeps(old @progress) }

  // Only leaving a lesson introduces a sign.
  claim every method except [move_on] {
    every sign: Kana {
      if @progress.has_met(sign) { (old @progress).has_met(sign) }
    }
  }

spec fn is_best(sign: Kana, words: [Word], progress: Progress) -> Bool {
  not progress.has_met(sign)
    and words.any(word => word.signs.has(sign))
    and every other: Kana { gain(other, words, progress) <= gain(sign, words, progress) }
}

// Some word can't be read yet, and she has learned every sign of those that can.
spec fn is_overdue(words: [Word], progress: Progress) -> Bool {
  (any word in words { not progress.can_read(word) }) and every word in words {
    if progress.can_read(word) {
      every sign in word.signs { progress.has_learned(sign) }
    }
  }
}

// The sign is due, and she can practice it.
spec fn is_waiting(sign: Kana, words: [Word], progress: Progress, today: Day) -> Bool {
  progress.is_due(sign, today)
    and any word in words { progress.can_read(word) and word.signs.has(sign) }
}

// The count is true, and while it isn't 0 she's asked a word. That has a due sign, unless only the
// word that she has just answered has one.
spec fn Drill.passes_nothing_over(self, today: Day) -> Bool {
  @left_to_review == Kana.all.count(sign => is_waiting(sign, @words.value, @progress, today))
    and (@left_to_review == 0
      or (@stage is :reading(asked)
        and (has_due_sign(asked, @progress, today) or every word in @words.value {
          if @progress.can_read(word) and has_due_sign(word, @progress, today) {
            word == @recent.last()
          }
        })))
}

// If the correction of `last` has a mix-up with a word to ask, she's asked that word, unless a
// review or its card comes.
spec fn Drill.follows_mix_up(self, last: Word?, correction: [Piece]) -> Bool {
  readable = @words.value.filter(word => @progress.can_read(word))
  @left_to_review > 0
    or @stage is :reviewed(_)
    or follow_up.has_no_word(readable, last, correction)
    or (@stage is :reading(asked) and follow_up.is_fitting(asked, readable, last, correction))
}

pub fn Drill.new(take words: Words, take progress: Progress, today: Day, seed: Int) -> Drill {
  claim terminates
  claim never panics
  claim result.words.value == old words
  claim identical(result.progress, old progress)
  claim result.passes_nothing_over(today)

  Drill.resume(Frozen.of(words), progress, Tally.new(), [], random.new(seed), today)
}

// Chooses the next stage. It's the first of these that applies: a word of the review, the card for
// a review that has just ended, a word for a mix-up in `correction`, a new sign if she's ready for
// one, or an ordinary word.
fn Drill.resume(
  take words: Frozen<Words>,
  take progress: Progress,
  take tally: Tally,
  take recent: List<Word>,
  take rng: Rng,
  today: Day,
  correction: [Piece] = [],
) -> Drill {
  proved require every sign: Kana {
    if is_blamed(sign, correction) { not is_overdue(words.value, progress) }
  }

  claim identical(result.progress, old progress)
  claim result.passes_nothing_over(today)
  claim result.stage is not :correcting(_, _)
  claim result.follows_mix_up((old recent).last(), correction)

  readable = words.value.filter(word => progress.can_read(word))
  prove every word in readable { progress.can_read(word) }
  left_to_review = review.signs_left(readable, progress, today).size

  // Counting in the readable words is the same as counting in the whole list.
  prove every sign: Kana {
    (any word in readable { word.signs.has(sign) })
      == any word in words.value { progress.can_read(word) and word.signs.has(sign) }
  }

  prove left_to_review == Kana.all.count(sign => is_waiting(sign, words.value, progress, today))
  stage: Stage = if left_to_review > 0 {
    :reading(
      review.choose_word(readable, recent.last(), progress, today, edit rng)
        else practice.choose_word(readable, recent, progress, edit rng)
    )
  } else if tally.close(readable, progress, today) is some(summary) {
    :reviewed(summary)
  } else if follow_up.choose_word(readable, recent.last(), correction, edit rng) is some(word) {
    :reading(word)
  } else if practice.is_ready_for_more(readable, progress)
      and next_lesson(words.value, progress) is some(lesson) {
    :meeting(lesson)
  } else {
    :reading(practice.choose_word(readable, recent, progress, edit rng))
  }

  Drill {
    words,
    progress,
    stage,
    readable_count: readable.size,
    left_to_review,
    tally,
    recent,
    rng,
  }
}

fn next_lesson(words: [Word], progress: Progress) -> Lesson? {
  claim if result is some(lesson) { is_best(lesson.sign, words, progress) }
  claim if result is some(lesson) { lesson.unlocked == gain(lesson.sign, words, progress) }
  claim (result is none) == words.all(word => progress.can_read(word))

  sign = try next_sign(words, progress)
  unlocked = words.filter(word => {
    word.signs.has(sign) and word.signs.all(other => other == sign or progress.has_met(other))
  })

  Lesson { sign, unlocked: unlocked.size, examples: unlocked.first_items(examples_shown) }
}

// Leaves any stage but a word. A sign counts as introduced only once she has left its lesson.
pub fn Drill.move_on(edit self, today: Day) {
  claim terminates
  claim never panics
  claim @stage is not :correcting(_, _)
  claim every sign: Kana {
    @progress.has_met(sign)
      == (old @progress.has_met(sign) or (old @stage is :meeting(lesson) and lesson.sign == sign))
  }

  claim if old @stage is :meeting(lesson) { @progress.schedule.is_new(lesson.sign, today) }
  claim if old @stage is not :reading(_) { @passes_nothing_over(today) }

  claim if old @stage is :correcting(word, pieces) and old @left_to_review == 0 {
    @follows_mix_up(word, pieces)
  }

  if @stage is :reading(_) { return }
  var progress = @progress
  if @stage is :meeting(lesson) { progress.introduce(lesson.sign, today) }

  // A mix-up in a review isn't followed, even if nothing is due any more.
  correction = if @stage is :correcting(_, pieces) and @left_to_review == 0 { pieces } else { [] }
  self = Drill.resume(@words, progress, @tally, @recent, @rng, today, correction)
}

// Offers the next sign now, for someone who already knows the ones so far.
pub fn Drill.skip_ahead(edit self) {
  claim never panics
  claim if @readable_count < @words.size { @stage is :meeting(_) }
  claim identical(@progress, old @progress)

  if next_lesson(@words.value, @progress) is some(lesson) { @stage = :meeting(lesson) }
}

spec fn is_blamed(sign: Kana, pieces: [Piece]) -> Bool {
  any piece in pieces {
    piece.mark is some(mark) and mark.sign == sign and mark.reading != :right
  }
}

// Returns whether the answer is right. If it isn't, the next stage is its correction.
pub fn Drill.submit(edit self, typed: Answer, today: Day) -> Bool {
  require @stage is :reading(_)
  claim if old @stage is :reading(word) { result == spells(word.sounds(), typed.bytes) }
  claim every sign: Kana { @progress.has_met(sign) == (old @progress).has_met(sign) }

  // A right answer sets no sign back.
  claim if result {
    every sign: Kana { @progress.streak(sign) >= (old @progress).streak(sign) }
  }

  // A wrong one sets back only the signs that its correction shows as misread.
  claim if not result {
    @stage is :correcting(_, shown) and every sign: Kana {
      is_blamed(sign, shown) or @progress.streak(sign) >= (old @progress).streak(sign)
    }
  }

  // Every answer counts. Each sign of the word gains for each time that it's there, unless it was
  // misread, and then it starts again.
  claim if old @stage is :reading(word) {
    every sign: Kana {
      @progress.streak(sign)
        == if @stage is :correcting(_, shown) and is_blamed(sign, shown) {
          0
        } else {
          min(streak_to_learn, (old @progress).streak(sign) + word.signs.count_of(sign))
        }
    }
  }

  // A wrong answer, and only a wrong one, brings a correction of that answer to that word.
  claim result == (@stage is not :correcting(_, _))
  claim if @stage is :correcting(word, shown) {
    old @stage is :reading(asked) and asked == word and shown == divide(word, typed)
  }

  // Its correction is in a review just if the word was.
  claim result or @left_to_review == old @left_to_review

  // No answer touches a sign that isn't in the word.
  claim if old @stage is :reading(word) {
    every sign: Kana {
      word.signs.has(sign) or @progress.readings.get(sign) == (old @progress).readings.get(sign)
    }
  }

  // Each sign of the word is moved once, by the rule, and no other sign is moved.
  claim if old @stage is :reading(word) {
    every sign: Kana {
      if word.signs.has(sign) {
        is_misread = @stage is :correcting(_, shown) and is_blamed(sign, shown)
        @progress.schedule.slots.get(sign) is some(slot)
          and slot.follows((old @progress).schedule.slot(sign, today), not is_misread, today)
      } else {
        @progress.schedule.slots.get(sign) == (old @progress).schedule.slots.get(sign)
      }
    }
  }

  // A gap grows only for a due sign that she read right, which then isn't due. No answer makes a
  // sign due, so it can't grow again that day.
  claim every sign: Kana {
    if @progress.schedule.slot(sign, today).gap > (old @progress).schedule.slot(sign, today).gap {
      (old @progress).is_due(sign, today)
        and @progress.streak(sign) > 0
        and not @progress.is_due(sign, today)
    }
  }

  claim every sign: Kana {
    if @progress.is_due(sign, today) { (old @progress).is_due(sign, today) }
  }

  // A right answer takes all of its word's signs out of the review.
  claim if result and old @stage is :reading(word) { not has_due_sign(word, @progress, today) }
  claim if result { @passes_nothing_over(today) }

  :reading(word) = @stage else panic("there's no word to answer")
  correction = if is_right(word.sounds(), typed) { none } else { divide(word, typed) }
  marks = match correction {
    some(pieces) => pieces.filter_map(piece => piece.mark)
    none => word.signs.map(sign => Mark { sign, reading: :right })
  }

  recent = @recent.last_items(recent_words_kept - 1) + [word]
  var progress = @progress, tally = @tally
  progress.record(marks, today)
  tally.add(word, @progress, progress, today)
  if take correction is some(pieces) {
    self = Drill { ..self, progress, tally, recent, stage: :correcting(word, pieces) }
    return false
  }

  self = Drill.resume(@words, progress, tally, recent, @rng, today)
  true
}
