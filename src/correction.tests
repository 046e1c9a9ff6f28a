// How a correction fits the screen. These tests use the keys, and read its table back.
import ./learner { Learner }

// Each has one line of the table, from all of its rows, with no spaces. `below` is what's between
// the table and the help.
data Card { signs: Text = "", typed: Text = "", reading: Text = "", below: Text = "" }

fn read_card(screen: Str) -> Card {
  lines = screen.replace(" ", "").cut_text("entergoon").0.lines()
  var card = Card {}
  for at, line in lines {
    if line.strip_prefix("youtyped") is some(typed) {
      card = Card { ..card, typed: card.typed + typed, below: "" }
    } else if line.strip_prefix("itreads") is some(reading) {
      card.signs += lines[at - 2]
      card = Card { ..card, reading: card.reading + reading, below: "" }
    } else {
      card.below += line
    }
  }

  card
}

fn after_answer(word: Word, typed: Str) -> Learner {
  var progress = Progress.new()
  for sign in word.signs { progress.introduce(sign, 0) }
  var learner = Learner([word], progress, 0, 1)
  learner.app.typed = typed
  _ = learner.press("\r")
  learner
}

fn Learner.card_at(edit self, size: (Int, Int)) -> Card {
  @session.resize(size)
  read_card(@press())
}

fn card_for(glyphs: Str, typed: Str, size: (Int, Int)) -> Card {
  after_answer(Word.parse(glyphs), typed).card_at(size)
}

test "a narrow screen has the whole of a built-in word, and its reading" {
  (glyphs, typed, reading) = each(
    ("はじめまして", "hashimemashite", "hajimemashite"),
    ("はじめまして", "hajimemashitsu", "hajimemashite"),
    ("いただきます", "itadakimasuu", "itadakimasu"),
  )
  card = card_for(glyphs, typed, each((40, 12), (42, 24)))
  expect (card.signs, card.typed, card.reading) == (glyphs, typed, reading)
}

test "a very long answer is cut short, and not the word" {
  typed = "itadakimasu{"x".repeat(200)}"
  (size, is_cut) = each(((40, 12), true), ((42, 24), false))
  card = card_for("いただきます", typed, size)
  expect card.signs == "いただきます" and card.reading == "itadakimasu"
  expect if is_cut { card.typed.ends_with("x…") } else { card.typed == typed }
}

const phrase = "ことしもどうぞよろしくおねがいいたします"
const rest_of_phrase = "toshimodouzoyoroshikuonegaiitashimasu"

test "a phrase is whole if there's room" {
  card = card_for(phrase, "ni{rest_of_phrase}", each((80, 24), (80, 12), (40, 24), (40, 15)))
  expect card.signs == phrase and card.reading == "ko{rest_of_phrase}"
}

test "otherwise it shows her mistake, and where signs are left out" {
  card = card_for(phrase, "ni{rest_of_phrase}", (40, 12))
  expect card.typed.starts_with("ni") and card.reading.starts_with("ko")
  expect card.signs.strip_suffix("…") is some(shown) and shown != "" and phrase.starts_with(shown)
}
