// These tests act only through the keys.
import ./fixtures { day, first_day, having_met, words_of }
import ./kana { Kana }
import ./learner { Learner, on_first_day }
import ./marks { Mark, Reading }
import ./progress { Progress }
import ./reference
import ./word_list { built_in }

test "capitals, spaces and Backspace don't spoil an answer" {
  erase = each("\x7f", "\x08")
  expect on_first_day("ねこ", met: "ねこ").press("{erase}Ne kx{erase}o").contains(" neko_")
}

test "typing kana brings a hint, until the next key" {
  var learner = on_first_day("ねこ", met: "ねこ")
  expect learner.press("ね").contains("Latin letters") and learner.app.typed == ""
  expect not learner.press(each("n", "\r", "\t")).contains("Latin letters")
}

test "Enter with nothing typed counts against nothing" {
  var learner = on_first_day("ねこ", met: "ねこ")
  expect learner.press("\r\r").contains("ね こ")
  expect learner.app.drill.progress.readings[:ne].is_empty()
}

test "+ brings the next sign, and drops what was typed" {
  var learner = on_first_day("あ\nああ\nあああ\nああああ\nあああああ\nい", met: "あ")
  expect learner.press("a+").contains("い is i.") and learner.app.typed == ""
}

test "the chart takes no letters, and leaves the answer as it was" {
  var learner = on_first_day("ねこ", met: "ねこ")
  expect learner.press("ne\txyz\r").contains("ね ne")
  expect learner.press("\t").contains(" ne_")
}

test "Esc closes the chart, and only a second one quits" {
  var learner = on_first_day("ねこ", met: "ねこ")
  expect learner.press("ne\t").contains("due for review")
  expect learner.press("\x1b").contains(" ne_") and not learner.session.has_quit()
  _ = learner.press("\x1b")
  expect learner.session.has_quit()
}

test "+ does nothing at a correction, or at a review's card" {
  var learner = Learner(words_of("ねこ いぬ"), having_met("ねこ"), day("03-02"), 1)
  correction = learner.press("reko\r")
  expect correction.contains("you typed") and learner.press("+") == correction
  card = learner.press("\rneko\r")
  expect card.contains("Review done: 1 of 2 signs remembered.") and learner.press("+") == card
}

test "+ isn't offered once every word can be read, and drops nothing" {
  expect on_first_day("あ\nああ\nあああ\nああああ\nあああああ\nい", met: "あ").press().contains("+")
  screen = on_first_day("ねこ", met: "ねこ").press("ne+")
  expect screen.contains(" ne_") and not screen.contains("+")
}

// Rule 5: reading well brings every word of the list. The answers come from the reference.
//
// Reads every word right, in each of its spellings by turns, until she has been asked them all.
// Returns false if that takes more than `max_turns`.
fn is_asked_every_word(words: List<Word>, progress: Progress, seed: Int, max_turns: Int) -> Bool {
  var learner = Learner(words, progress, first_day, seed), asked = Set<Text>()
  for turn in 0..max_turns {
    :reading(word) = copy learner.app.drill.stage else {
      _ = learner.leave_lesson()
      continue
    }

    answers = reference.answers_for(reference.sounds_of("{word}") else panic("it's not a word"))
    answer = answers[turn % answers.size]
    _ = learner.press(answer)
    expect learner.app.typed == answer
    _ = learner.press("\r")
    expect learner.app.just_read == word

    _ = asked.add("{word}")
    if asked.size == words.size { return true }
  }

  false
}

fn progress_after(marks: [Mark]) -> Progress {
  var progress = Progress.new()
  for mark in marks {
    progress.introduce(mark.sign, first_day)
    progress.record([mark], first_day)
  }

  progress
}

// Each number picks one of the reference's sounds.
type MadeUpWord = List<u8> where 1 <= it.size <= 6
type MadeUpList = List<MadeUpWord> where 1 <= it.size <= 20

test "any made-up list brings all of its words, whatever she did before" (
  list: MadeUpList,
  elsewhere: List<Mark>,
  in_list: List<(u8, Reading)>,
  seed: u8,
) {
  lines = list.map(
    picks => picks.map(pick => reference.entries[pick % reference.entries.size].glyphs).join("")
  )
  words = word_list.parse(lines.join("\n")).words
  expect words.size == Set.of(lines).size

  signs = words.flat_map(word => word.signs)
  past = in_list.map(((pick, reading)) => Mark { sign: signs[pick % signs.size], reading })
  expect is_asked_every_word(words, progress_after(past + elsewhere), seed, 5000)
}

test "every sound is asked and can be typed, from a fresh start or with every sign just missed" {
  words = reference.entries.map(entry => Word.parse(entry.glyphs))
  missed = Kana.all.first_items(each(0, 40, 75)).map(sign => Mark { sign, reading: :garbled })
  expect is_asked_every_word(words, progress_after(missed), 1, 20_000)
}

test "every built-in word is asked in the end" {
  set_time_limit(120s)
  expect is_asked_every_word(built_in.words, Progress.new(), 1, 50_000)
}
