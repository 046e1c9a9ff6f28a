// These tests use the keys and read the screen. Their dates are in 2027.
import json
import time { Date }
import ./fixtures { day, words_of }
import ./learner { Learner, on_first_day }
import ./word_list

const usual_list = "ねこ いぬ うみ"

// Starts again from what would be saved.
fn Learner.restart(edit self, date: Str, list: Str = usual_list) {
  progress = json.decode_saved<Progress>(json.encode(@app.drill.progress))
  self = Learner(words_of(list), progress, day(date), Random.below(1000))
}

// Reads right until the review ends. Returns the words that it took.
fn Learner.review(edit self) -> Text {
  var asked = List<Text>()
  while @count() is not none {
    asked.push("{@asked()}")
    _ = @answer()
  }

  asked.join(" ")
}

// The sentences of the card that ends a review.
fn Learner.card(edit self) -> Text {
  lines = @press().lines().map(line => "{line.trim()}")
  openings: [Str] = ["Review done", "Next review", "Forgotten"]
  lines.filter(line => openings.any(opening => line.starts_with(opening))).join(" ")
}

fn Learner.parting_line(self) -> Text? {
  parting_line(@app.drill.words.value, @app.drill.progress, @today)
}

fn after_first_day() -> Learner {
  var learner = Learner(words_of(usual_list), Progress.new(), day("03-01"), 1)
  for _ in 0..6 { _ = learner.leave_lesson() }
  for _ in 0..20 { expect not learner.answer().contains("Review") }
  learner
}

fn after_reviews(dates: [Str]) -> Learner {
  var learner = after_first_day()
  for date in dates {
    learner.restart(date)
    expect learner.review().words().count() == 3
  }

  learner
}

test "there's no review on the first day, even after a restart" {
  var learner = after_first_day()
  learner.restart("03-01")
  expect not learner.press().contains("Review") and learner.due_on("03-02") == "いうこぬねみ"
  expect learner.parting_line() == "Next review: 6 signs on 2027-03-02."
}

test "the next day each word comes once, and more answers don't move the signs again" {
  var learner = after_first_day(), asked = Set<Text>()
  learner.restart("03-02")
  for left in [6, 4, 2] {
    expect learner.count() == "{left} signs left" and asked.add("{learner.asked()}")
    _ = learner.answer()
  }

  expect learner.card()
    == "Review done: 6 of 6 signs remembered. Next review: 6 signs on 2027-03-04."
  expect not learner.press("\r").contains("Review")
  for _ in 0..20 { expect not learner.answer().contains("Review") }
  expect learner.due_on("03-04") == "いうこぬねみ"
}

test "the gaps double, up to 32 days" {
  var learner = after_reviews(["03-02"])
  for date in ["03-04", "03-08", "03-16", "04-01", "05-03", "06-04"] {
    expect learner.card().ends_with("Next review: 6 signs on 2027-{date}.")
    expect learner.due_on(date) == "いうこぬねみ"
    learner.restart(date)
    expect learner.review().words().count() == 3
  }
}

test "a missed word comes back after the others, and never twice running" (seed: u8) {
  var learner =
    Learner(words_of(usual_list), after_reviews(["03-02"]).app.drill.progress, day("03-10"), seed)
  _ = learner.answer_to("ねこ", "reko")
  _ = learner.press("\r")
  others_left = learner.due_on("03-04").char_count() / 2
  rest = learner.review()
  expect rest.ends_with("ねこ") and rest.count("ねこ") == 1
  expect rest.words().count() == max(others_left, 1) + 1
  expect learner.card()
    == "Review done: 5 of 6 signs remembered. Next review: 1 sign on 2027-03-11. Forgotten: ね"
  expect learner.due_on("03-11") == "ね" and learner.due_on("03-14") == "いうこぬみ"
}

test "a small sign that's misread along with its large one stays due too" {
  var learner = on_first_day("じゅう")
  for _ in 0..3 { _ = learner.leave_lesson() }
  for date in ["03-02", "03-04"] {
    learner.restart(date, "じゅう")
    _ = learner.review()
  }

  learner.restart("03-08", "じゅう")
  correction = learner.press("shiyuu\r")
  expect correction.contains("You read じ as し.") and correction.contains("You read ゅ as ゆ.")
  slots = learner.app.drill.progress.schedule.slots
  expect slots[:ji].gap == 0 and slots[:small_yu].gap == 0 and slots[:u].gap == 8
}

test "a restart just after a miss changes no day" {
  var learner = after_reviews(["03-02"])
  learner.restart("03-10")
  _ = learner.answer_to("ねこ", "reko")
  learner.restart("03-10")
  signs = learner.app.drill.left_to_review
  expect learner.review().ends_with("ねこ")
  expect learner.card().starts_with("Review done: {signs - 1} of {signs} sign")
  expect learner.card().ends_with("Forgotten: ね")
  expect learner.due_on("03-11") == "ね" and learner.due_on("03-14") == "いうこぬみ"
}

test "quitting during a review says how many signs are left" {
  var learner = after_reviews(["03-02"])
  learner.restart("03-10")
  expect learner.parting_line() == "Still to review: 6 signs."
  _ = learner.answer_to("ねこ", "reko")
  _ = learner.press("\r")
  while learner.count() != "1 sign left" { _ = learner.answer() }
  expect learner.parting_line() == "Still to review: 1 sign."
}

fn after_miss_between_reviews() -> Learner {
  var learner = after_reviews(["03-02", "03-04"])
  learner.restart("03-05")
  expect learner.count() is none
  _ = learner.answer_to("いぬ", "inuu")
  expect not learner.press("\r").contains("Review") and learner.due_on("03-08") == "いうこぬねみ"
  _ = learner.answer_to("うみ", "?mi")
  expect not learner.press("\r").contains("Review")
  learner
}

test "a sign that's missed between reviews is due the next day" {
  learner = after_miss_between_reviews()
  expect learner.due_on("03-06") == "う" and learner.due_on("03-08") == "いこぬねみ"
  expect learner.parting_line() == "Next review: 1 sign on 2027-03-06."
}

test "the most urgent sign comes first, and then the word with the most due signs" {
  var learner = after_first_day()
  learner.restart("03-02", "{usual_list} こいぬ")
  expect learner.review() == "こいぬ うみ ねこ"

  learner = after_miss_between_reviews()
  learner.restart("03-08", "{usual_list} こいぬ")
  expect learner.review() == "うみ こいぬ ねこ"
  expect learner.card().ends_with("Next review: 1 sign on 2027-03-10.")
}

test "a sign that a word repeats counts once, and ties fall at random" {
  progress = after_first_day().app.drill.progress
  words = words_of("ねねね いぬ うみ")
  firsts = List.filled_by(20, seed => "{Learner(words, progress, day("03-02"), seed).asked()}")
  expect Set.of(firsts).keys().sorted().join(" ") == "いぬ うみ"
}

test "a review comes before lessons, and leaves due the signs that the list has no word for" {
  var learner = after_first_day()
  learner.restart("03-02", "ねこ そら")
  expect learner.count() == "2 signs left" and "{learner.asked()}" == "ねこ"
  expect learner.press("+").contains("New sign")
  expect learner.leave_lesson().contains("Review: 2 signs left")
  expect learner.review() == "ねこ"
  expect learner.card().starts_with("Review done: 2 of 2 signs remembered.")
  expect learner.press("\r").contains("New sign")
  learner.restart("03-02")
  expect learner.count() == "4 signs left"
}

test "a list's only word comes again until it's read right" {
  var learner = after_first_day()
  learner.restart("03-02", "ねこ")
  expect learner.press("reko\r\r").contains("Review: 1 sign left")
  expect learner.review() == "ねこ"
}

test "an answer after midnight counts for the new day, and brings its review" {
  var learner = after_first_day()
  learner.today += 1
  expect learner.count() is none
  expect learner.answer().contains("Review: 4 signs left")
}

test "one sign that comes due overnight takes one word, even the one just answered" {
  var learner = after_reviews(["03-02"])
  learner.restart("03-02")
  _ = learner.answer_to("うみ", "?mi")
  learner.today += 1
  expect learner.press("\r").contains("Review: 1 sign left") and learner.review() == "うみ"
}

test "the days that a wrong clock leaves count as today" {
  var learner = after_first_day()
  learner.today = Date { year: 2030, month: 1, day: 1 }.day_number()
  _ = learner.answer()
  _ = learner.review()
  learner.restart("03-03")
  expect learner.count() == "6 signs left"
}

// She has met every sign before there was a schedule, and has the built-in list.
fn with_older_file(seed: Int) -> Learner {
  entries = Kana.all.map(sign => "\"{sign}\":[\"right\"]").join(",")
  progress = json.decode_saved<Progress>(`{"readings":{` + entries + "}}")
  Learner(word_list.built_in.words, progress, day("03-01"), seed)
}

test "all 75 signs of an older file are reviewed in about 32 words" {
  var learner = with_older_file(each(1, 2, 3))
  expect learner.count() == "75 signs left"
  expect 28 <= learner.review().words().count() <= 36
  expect learner.due_on("03-03").char_count() == 75
}

test "the count is whole on a small screen, with the word and a notice" {
  var learner = with_older_file(1)
  learner.session.resize((40, 12))
  _ = learner.answer()
  count = learner.count()
  learner.app.notice = "A long notice. ".repeat(20)
  expect count is some(text) and text.ends_with(" signs left") and learner.count() == count
  expect learner.press().replace(" ", "").contains("{learner.asked()}")
}

test "the count is whole on a small screen, even with a long word and every key's help" {
  var learner = after_first_day()
  learner.restart("03-02", "{"ねこ".repeat(each(1, 10, 100))} そら")
  learner.session.resize((40, 12))
  _ = learner.press("neko".repeat(each(0, 50)))
  learner.app.notice = "A long notice. ".repeat(each(0, 20))
  expect learner.count() == "2 signs left" and learner.press().contains("ね こ")
}

test "the card waits for the correction of an extra letter in the last word" {
  var learner = after_first_day()
  learner.restart("03-02", "いぬ")
  expect learner.press("inuu\r").contains("you typed") and learner.card() == ""
  _ = learner.press("\r")
  expect learner.card().starts_with("Review done: 2 of 2 signs remembered.")
}

test "the next card counts only what came after the last one" {
  var learner = after_first_day()
  learner.restart("03-02")
  _ = learner.answer_to("ねこ", "reko")
  _ = learner.press("\r")
  _ = learner.review()
  learner.today += 1
  expect learner.press("\r").contains("Review: 1 sign left") and learner.review() == "ねこ"
  expect learner.card()
    == "Review done: 1 of 1 sign remembered. Next review: 5 signs on 2027-03-04."
}

test "the card's sentences are whole on a small screen, with as many forgotten signs as fit" {
  var learner = with_older_file(1)
  misses = each(0, 5, 50)
  for _ in 0..misses { _ = learner.press("?\r\r") }
  _ = learner.review()
  :reviewed(summary) = copy learner.app.drill.stage else panic("there's no card")
  roomy = learner.press().replace(" ", "").replace("\n", "")
  expect roomy.contains(word.glyphs(summary.forgotten))

  learner.session.resize((40, 12))
  learner.app.notice = "A long notice. ".repeat(each(0, 20))
  screen = learner.press()
  expect screen.contains("Review done: {75 - summary.forgotten.size} of 75 signs remembered.")
  expect screen.contains("{summary.next}")
  expect screen.contains(summary.forgotten.first_items(8).map(sign => "{sign}").join(" "))
}

test "the chart marks the signs that are due today, even with no word for them" {
  var learner = after_first_day()
  chart = learner.press("\t")
  expect chart.contains("* due for review") and chart.count("*") == 1
  learner.today += 1
  expect learner.press().count("*") == 1 + 6

  learner.restart("03-02", "ねこ")
  _ = learner.review()
  later = learner.press("\t")
  expect later.count("*") == 1 + 4 and later.contains("ぬ nu* ね ne ")
}

test "the chart marks all 75 signs of an older file" {
  chart = with_older_file(1).press("\t")
  expect chart.count("*") == 1 + 75 and chart.contains("さ sa* し shi*す su*")
}
