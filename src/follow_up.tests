// These tests use the keys and read the screen. Their dates are in 2027.
import ./fixtures { add_readings, day, having_met, words_of }
import ./learner { Learner }
import ./progress { Progress }

const usual_list = "ねこ これ いぬ うみ そら"
const tries = 30

// She read these signs right in her first review, so they're all due on 03-04.
fn having_reviewed(glyphs: Str) -> Progress {
  var progress = having_met(glyphs)
  for sign in Word.parse(glyphs.replace(" ", "")).signs {
    add_readings(edit progress, 1, sign, :right, day("03-02"))
  }

  progress
}

// Learners with different seeds, who all happen to be asked this word first. They have met every
// sign of the list, unless `met` names fewer.
fn asked_first(list: Str, glyphs: Str, date: Str = "03-02", met: Str? = none) -> List<Learner> {
  progress = having_reviewed(met else list)
  var found = List<Learner>()
  for seed in 0..100 * tries {
    learner = Learner(words_of(list), progress, day(date), seed)
    if "{learner.asked()}" == glyphs { found.push(learner) }
    if found.size == tries { return found }
  }

  panic("that word seldom comes first")
}

// Answers wrongly, leaves the correction, and returns the word that comes next.
fn Learner.word_after(edit self, typed: Str) -> Text {
  expect @press("{typed}\r").contains("you typed")
  _ = @press("\r")
  "{@asked()}"
}

// Each word that follows this answer on some try, in alphabetical order.
fn words_after(take learners: List<Learner>, typed: Str) -> Text {
  var found = Set<Text>()
  for edit learner in learners { _ = found.add(learner.word_after(typed)) }
  found.keys().sorted().join(" ")
}

test "a mix-up is followed by a word with the other sign, which counts as usual" {
  var learners = asked_first(usual_list, "ねこ")
  for edit learner in learners {
    correction = learner.press("reko\r")
    expect correction.contains("You read ね as れ. ね is ne.")
    expect correction.contains("They look alike: ね ends in a loop, and れ flicks outward.")
    expect learner.press("\r").contains("こ れ")

    var readings = copy learner.app.drill.progress.readings
    expect readings[:ne] == [:right, :mistaken_for(:re)] and readings[:re] == [:right]
    expect learner.press("kore\r").contains("✓ これ")
    readings[:ko].push(:right)
    readings[:re].push(:right)
    expect learner.app.drill.progress.readings == readings
    expect learner.due_on("03-03") == "ね" and learner.due_on("03-04") == "いうこそぬみられ"
  }
}

test "that word looks like any other" {
  var mixed_up = asked_first(usual_list, "ねこ"), ordinary = asked_first(usual_list, "これ")
  expect mixed_up[0].press("reko\r\r") == ordinary[0].press()
}

test "a mix-up in that word is followed too" {
  var learners = asked_first(usual_list, "ねこ")
  for edit learner in learners {
    expect learner.word_after("reko") == "これ" and learner.word_after("kone") == "ねこ"
  }
}

test "only one word follows a mix-up" {
  var learners = asked_first("{usual_list} れい", "ねこ"), later = List<Word>()
  for edit learner in learners {
    _ = learner.word_after("reko")
    _ = learner.answer()
    later.push(learner.asked())
  }

  expect later.any(word => not word.signs.has(:re))
}

test "ties are drawn at random, even with a word that she has read lately" {
  var learners = asked_first("{usual_list} れい", "ねこ")
  expect words_after(learners, "reko") == "これ れい"
  for edit learner in learners { _ = learner.answer_to("これ", "kore") }
  learners.retain(learner => "{learner.asked()}" == "ねこ")
  expect words_after(learners, "reko") == "これ れい"
}

test "a word with both signs comes first, but never the one just answered" {
  expect words_after(asked_first("さる きた さき いぬ うみ", "さる"), "kiru") == "さき"
  expect words_after(asked_first("さる きた さき いぬ うみ", "さき"), "kiki") == "きた"
  expect words_after(asked_first("さる さき いぬ うみ", "さき"), "kiki") == "いぬ うみ さる"
}

test "the leftmost mix-up that has a word is followed" {
  expect words_after(asked_first("さる きた くろ いぬ うみ", "さる"), "kiro") == "きた"
  expect words_after(asked_first("さる くろ いぬ うみ", "さる", met: "さるきくろいぬうみ"), "kiro")
    == "くろ"

  // It makes no difference that a later one has a word with both of its signs.
  expect words_after(asked_first("さる きた ろる いぬ うみ", "さる"), "kiro") == "きた"
}

const marked_list = "かさ がけ ねこ すし うみ"

test "signs that differ by their marks are followed, also the second time" {
  var learners = asked_first(marked_list, "かさ")
  for edit learner in learners {
    expect learner.word_after("gasa") == "がけ"
    expect learner.answer_to("かさ", "gasa").contains("Mixed up 2 times lately")
    expect learner.press("\r").contains("が け")
  }
}

test "so is a small sign that's taken for its large one" {
  expect words_after(asked_first("きゃく やま ねこ すし うみ", "きゃく"), "kiyaku") == "やま"
}

test "other mistakes are followed by an ordinary word" {
  typed = each("suko", "?ko", "nekoq")
  expect words_after(asked_first(marked_list, "ねこ"), typed) == "うみ かさ がけ すし"
}

test "a word with a sign that she hasn't met isn't asked for a mix-up" {
  met = each("ねこいぬうみそら", "ねこいぬうみそられき")
  learners = asked_first("ねこ いぬ うみ そら ここ れきし", "ねこ", met: met)
  expect words_after(learners, "reko") == "いぬ うみ ここ そら"
}

test "a mix-up in a review brings no such word" {
  var learners = asked_first(usual_list, "ねこ", "03-04")
  expect words_after(learners, "reko") == "いぬ うみ そら"
  for edit learner in learners {
    expect learner.press("reko\r\r").contains("Review: 8 signs left")
  }
}

test "nor does one in a review's last word, either before the card or after it" {
  var progress = having_reviewed(usual_list), later = Set<Text>()
  add_readings(edit progress, 1, :ko, :skipped, day("03-02"))
  for seed in 0..2 * tries {
    var learner = Learner(words_of(usual_list), progress, day("03-03"), seed)
    if "{learner.asked()}" != "ねこ" { continue }
    expect learner.press("reko\r\r").contains("Review done: 1 of 1 sign remembered.")
    _ = learner.press("\r")
    _ = later.add("{learner.asked()}")
  }

  expect later.size > 1
}

test "a review that begins at midnight comes in place of that word" {
  var learners = asked_first(usual_list, "ねこ")
  for edit learner in learners {
    _ = learner.press("reko\r")
    learner.today += 1
    expect learner.press("\r").contains("Review: 1 sign left") and "{learner.asked()}" == "ねこ"
  }
}

test "a look at the chart, or one Enter too many, doesn't lose that word" {
  var learners = asked_first(usual_list, "ねこ")
  for edit learner in learners { expect learner.press("reko\r\t\t\r\r").contains("こ れ") }
}
