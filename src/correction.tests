// How a correction fits the screen. These tests use the keys, and read its table back.
import ./answer
import ./fixtures { Room, first_day, having_met }
import ./learner { Learner }
import ./word_list { built_in }

// Each has one line of the table, from all of its rows, with no spaces. `below` is what's between
// the table and the help.
data Card { signs: Text = "", typed: Text = "", reading: Text = "", below: Text = "" }

fn read_card(screen: Str) -> Card {
  lines = screen.replace(" ", "").cut_text("entergoon").0.lines()
  var card = Card {}
  for at, line in lines {
    if line.strip_prefix("youtyped") is some(typed) {
      card = Card { ..card, typed: card.typed + typed, below: "" }
    } else if line.strip_prefix("itreads") is some(reading) {
      card.signs += lines[at - 2]
      card = Card { ..card, reading: card.reading + reading, below: "" }
    } else {
      card.below += line
    }
  }

  card
}

fn after_answer(word: Word, typed: Str) -> Learner {
  var learner = Learner([word], having_met("{word}"), first_day, 1)
  learner.app.typed = typed
  _ = learner.press("\r")
  learner
}

fn Learner.card_at(edit self, size: (Int, Int)) -> Card {
  @session.resize(size)
  read_card(@press())
}

fn card_for(glyphs: Str, typed: Str, size: (Int, Int)) -> Card {
  after_answer(Word.parse(glyphs), typed).card_at(size)
}

test "a narrow screen has the whole of a built-in word, and its reading" {
  (glyphs, typed, reading) = each(
    ("はじめまして", "hashimemashite", "hajimemashite"),
    ("はじめまして", "hajimemashitsu", "hajimemashite"),
    ("いただきます", "itadakimasuu", "itadakimasu"),
  )
  card = card_for(glyphs, typed, each((40, 12), (42, 24)))
  expect (card.signs, card.typed, card.reading) == (glyphs, typed, reading)
}

test "a very long answer is cut short, and not the word" {
  typed = "itadakimasu{"x".repeat(200)}"
  (size, is_cut) = each(((40, 12), true), ((42, 24), false))
  card = card_for("いただきます", typed, size)
  expect card.signs == "いただきます" and card.reading == "itadakimasu"
  expect if is_cut { card.typed.ends_with("x…") } else { card.typed == typed }
}

const phrase = "ことしもどうぞよろしくおねがいいたします"
const rest_of_phrase = "toshimodouzoyoroshikuonegaiitashimasu"

test "a phrase is whole if there's room" {
  card = card_for(phrase, "ni{rest_of_phrase}", each((80, 24), (80, 12), (40, 24), (40, 15)))
  expect card.signs == phrase and card.reading == "ko{rest_of_phrase}"
}

test "otherwise it shows her mistake, and where signs are left out" {
  card = card_for(phrase, "ni{rest_of_phrase}", (40, 12))
  expect card.typed.starts_with("ni") and card.reading.starts_with("ko")
  expect card.signs.strip_suffix("…") is some(shown) and shown != "" and phrase.starts_with(shown)
}

// Whether `shown` is all of `whole`, but for the parts that a … stands for.
fn is_excerpt(shown: Str, whole: Str) -> Bool {
  (start, some(rest)) = shown.cut_text("…") else return shown == whole
  left = (whole.strip_prefix(start) else return false).char_list()
  for skipped in 0..=left.size {
    if is_excerpt(rest, left[skipped..].map(char => "{char}").join("")) { return true }
  }

  false
}

// Some letters, which she types in place of others or between two, and may hold down.
data Slip { at: u8, erased: Int where 0 <= it <= 3, letters: u8, repeats: u8? }
type Slips = List<Slip> where it.size <= 8

fn mangled(word: Word, slips: Slips) -> Text {
  choices: [Str] = ["", "x", "?", "u", "shi", "tsu", "kya", "n'"]
  var typed = "{word.usual_spelling()}"
  for slip in slips {
    at = slip.at % (typed.size + 1)
    letters = choices[slip.letters % choices.size].repeat((slip.repeats else 1) % 64)
    typed = "{typed[..at]}{letters}{typed[min(at + slip.erased, typed.size)..]}"
  }

  // Neither an empty answer nor a right one brings a correction.
  if typed.is_empty() or answer.is_right(word.sounds(), typed) { "{typed}q" } else { typed }
}

// Her answer is cut short only where that's marked, and only once the tips have given way.
fn expect_answer_to_outlast_tips(card: Card, typed: Str) {
  expect is_excerpt(card.typed.replace("·", ""), typed)
  if card.typed.contains("…") { expect card.below == "" }
}

test "whatever she types, a built-in word and its reading are whole" (
  pick: u16,
  slips: Slips,
  room: Room,
) {
  longest = built_in.words.filter(word => word.signs.size >= 6)
  for word in [built_in.words[pick % built_in.words.size], longest[pick % longest.size]] {
    typed = mangled(word, slips)
    var learner = after_answer(word, typed)
    for size in [(40, 12), (room.columns, room.rows)] {
      card = learner.card_at(size)
      expect card.signs == "{word}" and card.reading == word.usual_spelling()
      expect_answer_to_outlast_tips(card, typed)
    }
  }
}

test "every built-in word is whole with extra letters after each of its own" {
  extra = each("x", "xxxxxxxxx")
  for word in built_in.words {
    typed = extra + word.usual_spelling().char_list().map(letter => "{letter}{extra}").join("")
    card = after_answer(word, typed).card_at((40, 12))
    expect card.signs == "{word}" and card.reading == word.usual_spelling()
  }
}

type Picks = List<u16> where 1 <= it.size <= 20
type NoticeRows = Int where 0 <= it <= 3

test "a phrase is whole, or has a … wherever some is left out, even under a notice" (
  picks: Picks,
  slips: Slips,
  room: Room,
  notice_rows: NoticeRows,
) {
  word = Word.parse(picks.map(pick => "{built_in.words[pick % built_in.words.size]}").join(""))
  typed = mangled(word, slips)
  var learner = after_answer(word, typed)
  learner.app.notice = List.filled(notice_rows, " ").join("\n")
  for size in [(40, 12), (room.columns, room.rows)] {
    card = learner.card_at(size)
    expect is_excerpt(card.signs, "{word}") and is_excerpt(card.reading, word.usual_spelling())
    expect word.signs.any(sign => card.signs.contains("{sign}"))
    expect_answer_to_outlast_tips(card, typed)

    // Her answer never takes room from the phrase.
    if after_answer(word, "?").card_at(size).signs == "{word}" and notice_rows == 0 {
      expect card.signs == "{word}"
    }
  }
}

test "a screen that's too low for the table says that some is left out" {
  var learner = after_answer(Word.parse(phrase), "ni{rest_of_phrase}")
  learner.session.resize((60, each(4..9)))
  expect learner.press().contains("…")
}
