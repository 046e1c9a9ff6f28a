// Rule 5: reading well brings every word of the list. These tests use only the keys, and take their
// answers from the reference.
import ./fixtures { first_day }
import ./kana { Kana }
import ./learner { Learner }
import ./marking { Mark, Reading }
import ./progress { Progress }
import ./reference
import ./word_list { built_in }

// Reads every word right, in each of its spellings by turns, until she has been asked them all.
// Returns false if that takes more than `max_turns`.
fn is_asked_every_word(words: List<Word>, progress: Progress, seed: Int, max_turns: Int) -> Bool {
  var learner = Learner(words, progress, first_day, seed), asked = Set<Text>()
  for turn in 0..max_turns {
    :reading(word) = copy learner.app.drill.stage else {
      _ = learner.leave_lesson()
      continue
    }

    answers = reference.answers_for(reference.sounds_of("{word}") else panic("it's not a word"))
    answer = answers[turn % answers.size]
    _ = learner.press(answer)
    expect learner.app.typed == answer
    _ = learner.press("\r")
    expect learner.app.just_read == word

    _ = asked.add("{word}")
    if asked.size == words.size { return true }
  }

  false
}

fn progress_after(marks: [Mark]) -> Progress {
  var progress = Progress.new()
  for mark in marks {
    progress.introduce(mark.sign, first_day)
    progress.record([mark], first_day)
  }

  progress
}

// Each number picks one of the reference's sounds.
type MadeUpWord = List<u8> where 1 <= it.size <= 6
type MadeUpList = List<MadeUpWord> where 1 <= it.size <= 20

test "any made-up list brings all of its words, whatever she did before" (
  list: MadeUpList,
  elsewhere: List<Mark>,
  in_list: List<(u8, Reading)>,
  seed: u8,
) {
  lines = list.map(
    picks => picks.map(pick => reference.entries[pick % reference.entries.size].glyphs).join("")
  )
  words = word_list.parse(lines.join("\n")).words
  expect words.size == Set.of(lines).size

  signs = words.flat_map(word => word.signs)
  past = in_list.map(((pick, reading)) => Mark { sign: signs[pick % signs.size], reading })
  expect is_asked_every_word(words, progress_after(past + elsewhere), seed, 5000)
}

test "every sound is asked and can be typed, from a fresh start or with every sign just missed" {
  words = reference.entries.map(entry => Word.parse(entry.glyphs))
  missed = Kana.all.first_items(each(0, 40, 75)).map(sign => Mark { sign, reading: :garbled })
  expect is_asked_every_word(words, progress_after(missed), 1, 20_000)
}

test "every built-in word is asked in the end" {
  set_time_limit(120s)
  expect is_asked_every_word(built_in.words, Progress.new(), 1, 50_000)
}
