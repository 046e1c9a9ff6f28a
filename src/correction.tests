// What a correction says, and then how it fits the screen.
import ./answer
import ./fixtures { Room, first_day, having_met }
import ./learner { Learner, on_first_day }
import ./reference
import ./word_list { built_in }

// The lines of the correction for this answer, without their margins.
fn corrected(glyphs: Str, typed: Str) -> Text {
  lines = on_first_day(glyphs, met: glyphs).press("{typed}\r").lines().map(line => "{line.trim()}")
  lines[2..lines.size - 1].filter(line => not line.is_empty()).join("\n")
}

test "a correction lines up each sound with what was typed for it" {
  expect corrected("しゅっぱつ", "shobatsuu") == """
    しゅ  っぱ  つ
    you typed  sho   ·ba   tsu  u
    it reads   shu   ppa   tsu
    You read ゅ as ょ. Small ゅ joins the sign before it: きゅ is kyu, and しゅ
    is shu or syu.
    You left out っ. Small っ doubles the next consonant, so きって is kitte.
    You read ぱ as ば. ぱ is pa.
    They look alike: ぱ has a small circle, and ば has two ticks.
    The extra "u" counts against no sign.
    """
}

test "a sign that she doesn't know is explained, once" {
  expect corrected("ももや", "??ya").ends_with("mo  mo  ya\nも is mo.")
}

test "one ? for a combined sound isn't told off for leaving a sign out" {
  screen = corrected("じゅう", "?u")
  expect screen.contains("じ is ji or zi.\nSmall ゅ joins") and not screen.contains("left out")
  expect corrected("じゅう", "?").contains("You left out う.")
}

const wa_remark = "は is usually ha, but at the end of this word it's said wa."

test "a missed は at the end of a greeting is explained as wa" {
  var learner = on_first_day("こんにちは", met: "こんにちは")
  screen = learner.press("konnichi?\r")
  expect screen.contains(wa_remark) and not screen.contains("は is ha.")
  expect learner.signs_set_back() == "は"
}

test "any other は, and its lesson, say that it's ha" {
  expect corrected("はな", "wana").contains("You read は as わ. は is ha.")
  expect corrected("はは", "hawa").contains("You read は as わ. は is ha.")
  expect on_first_day("こんにちは", met: "こんにち").press().contains("は is ha.")
}

test "a particle は is ha, and wa gets one remark" {
  expect on_first_day("わたしは", met: "わたしは").press("watashiha\r").contains("✓")
  expect corrected("わたしは", "watashiwa").ends_with("shi  ha\nYou read は as わ. は is ha.")
}

const stops = ascii_set(",.")

test "however a sign is missed, its remark has the spelling that's shown under it" {
  plain = reference.entries.filter(entry => entry.glyphs.char_count() == 1)
  for text in reference.greetings.map(text => "{text}") + plain.map(entry => "え{entry.glyphs}") {
    sounds = reference.sounds_of(text) else panic("it's not a word")
    for at, sound in sounds {
      for slip in ["?", "", "x", if sound.glyphs == "ぺ" { "ro" } else { "pe" }] {
        var typed = sounds.map(other => other.spellings[0])
        shown = replace(edit typed[at], slip)
        (_, remark) = corrected(text, typed.join("")).cut_text("{sound.glyphs} is ")
        expect remark is some(said) and said.words().any(part => part.trim_chars(stops) == shown)
      }
    }
  }
}

const long_vowel_remark = "Type every sign, even in a long vowel."

test "a long vowel that's typed as books print it is wrong, and is explained once" {
  (text, typed, blamed, remarks) = each(
    ("とうきょう", "tookyoo", "う", 1),
    ("とうきょう", "tokyo", "う", 1),
    ("とうきょう", "to?kyo", "う", 1),
    ("ふうせん", "fusen", "う", 1),
    ("せんせい", "sensee", "い", 1),
    ("ありがとう", "arigato?", "う", 0),
    ("かう", "ka", "う", 0),
    ("うそ", "so", "う", 0),
  )
  var learner = on_first_day(text, met: text)
  expect learner.press("{typed}\r").count(long_vowel_remark) == remarks
  expect learner.signs_set_back() == blamed
}

test "a vowel is long by the word's sounds, and not by the ones that she typed" {
  expect corrected("とうふ", "tafu").contains(long_vowel_remark)
  expect not corrected("かう", "ko").contains(long_vowel_remark)
}

test "after any sound, only the five book spellings bring the remark on long vowels" {
  book_spellings: [Str] = ["oう", "oうo", "uう", "eい", "eいe"]
  for entry in reference.entries {
    spelling = entry.spellings[0]
    for vowel in "あいうえお".chars {
      for slip in ["", "o", "e", "?"] {
        screen = corrected("{entry.glyphs}{vowel}か", "{spelling}{slip}ka")
        expect screen.contains(long_vowel_remark)
          == book_spellings.has("{spelling.last_bytes(1)}{vowel}{slip}")
      }
    }
  }
}

test "a mix-up that's repeated is counted" {
  var learner = on_first_day("いぬ", met: "いぬ")
  expect learner.press("ime\r").contains("They look alike: ぬ ends in a small loop")
  expect learner.press("\rime\r").contains("Mixed up 2 times lately: ぬ ends in a small loop")
  expect not learner.press("\riko\r").contains("loop")
}

// Each has one line of the table, from all of its rows, with no spaces. `below` is what's between
// the table and the help.
data Card { signs: Text = "", typed: Text = "", reading: Text = "", below: Text = "" }

fn read_card(screen: Str) -> Card {
  lines = screen.replace(" ", "").cut_text("entergoon").0.lines()
  var card = Card {}
  for at, line in lines {
    if line.strip_prefix("youtyped") is some(typed) {
      card = Card { ..card, typed: card.typed + typed, below: "" }
    } else if line.strip_prefix("itreads") is some(reading) {
      card.signs += lines[at - 2]
      card = Card { ..card, reading: card.reading + reading, below: "" }
    } else {
      card.below += line
    }
  }

  card
}

fn after_answer(word: Word, typed: Str) -> Learner {
  var learner = Learner([word], having_met("{word}"), first_day, 1)
  learner.app.typed = typed
  _ = learner.press("\r")
  learner
}

fn Learner.card_at(edit self, size: (Int, Int)) -> Card {
  @session.resize(size)
  read_card(@press())
}

fn card_for(glyphs: Str, typed: Str, size: (Int, Int)) -> Card {
  after_answer(Word.parse(glyphs), typed).card_at(size)
}

test "a narrow screen has the whole of a built-in word, and its reading" {
  (glyphs, typed, reading) = each(
    ("はじめまして", "hashimemashite", "hajimemashite"),
    ("はじめまして", "hajimemashitsu", "hajimemashite"),
    ("いただきます", "itadakimasuu", "itadakimasu"),
  )
  card = card_for(glyphs, typed, each((40, 12), (42, 24)))
  expect (card.signs, card.typed, card.reading) == (glyphs, typed, reading)
}

test "a very long answer is cut short, and not the word" {
  typed = "itadakimasu{"x".repeat(200)}"
  (size, is_shortened) = each(((40, 12), true), ((42, 24), false))
  card = card_for("いただきます", typed, size)
  expect card.signs == "いただきます" and card.reading == "itadakimasu"
  expect if is_shortened { card.typed.ends_with("x…") } else { card.typed == typed }
}

test "if a longer answer happens to wrap into fewer lines, it's still cut short at one set place" {
  typed = "se{"x".repeat(81)}n{"x".repeat(6)}ta{"x".repeat(29)}kux"
  expect card_for("せんたく", typed, (40, 15)).typed.count("x") == 66
}

const phrase = "ことしもどうぞよろしくおねがいいたします"
const rest_of_phrase = "toshimodouzoyoroshikuonegaiitashimasu"

test "a phrase is whole if there's room" {
  card = card_for(phrase, "ni{rest_of_phrase}", each((80, 24), (80, 12), (40, 24), (40, 15)))
  expect card.signs == phrase and card.reading == "ko{rest_of_phrase}"
}

test "otherwise it shows her mistake, and where signs are left out" {
  card = card_for(phrase, "ni{rest_of_phrase}", (40, 12))
  expect card.typed.starts_with("ni") and card.reading.starts_with("ko")
  expect card.signs.strip_suffix("…") is some(shown) and shown != "" and phrase.starts_with(shown)
}

test "with a mistake at each end, it leaves out the middle" {
  var learner = on_first_day(phrase, met: phrase, size: (40, 12))
  screen = learner.press("nitoshimodouzoyoroshikuonegaiitashimamu\r")
  expect screen.lines()[2..11].map(line => line[2..].trim_end()).join("\n") == """
               こ  と  し   も  ど  う
    you typed  ni  to  shi  mo  do  u
    it reads   ko  to  shi  mo  do  u
               ぞ  よ  ろ  し   く  お …
    you typed  zo  yo  ro  shi  ku  o  …
    it reads   zo  yo  ro  shi  ku  o  …
              …ま  す
    you typed …ma  mu
    it reads  …ma  su
    """
}

// Whether `shown` is all of `whole`, but for the parts that a … stands for.
fn is_excerpt(shown: Str, whole: Str) -> Bool {
  (start, some(rest)) = shown.cut_text("…") else return shown == whole
  left = (whole.strip_prefix(start) else return false).char_list()
  for skipped in 0..=left.size {
    if is_excerpt(rest, left[skipped..].map(char => "{char}").join("")) { return true }
  }

  false
}

// Some letters, which she types in place of others or between two, and may hold down.
data Slip { at: u8, erased: Int where 0 <= it <= 3, letters: u8, repeats: u8? }
type Slips = List<Slip> where it.size <= 8

fn mangled(word: Word, slips: Slips) -> Text {
  choices: [Str] = ["", "x", "?", "u", "shi", "tsu", "kya", "n'"]
  var typed = "{word.usual_spelling()}"
  for slip in slips {
    at = slip.at % (typed.size + 1)
    letters = choices[slip.letters % choices.size].repeat((slip.repeats else 1) % 64)
    typed = "{typed[..at]}{letters}{typed[min(at + slip.erased, typed.size)..]}"
  }

  // Neither an empty answer nor a right one brings a correction.
  if typed.is_empty() or answer.is_right(word.sounds(), typed) { "{typed}q" } else { typed }
}

// Her answer is cut short only where that's marked, and only once the tips have given way.
fn expect_answer_to_outlast_tips(card: Card, typed: Str) {
  expect is_excerpt(card.typed.replace("·", ""), typed)
  if card.typed.contains("…") { expect card.below == "" }
}

test "whatever she types, a built-in word and its reading are whole" (
  pick: u16,
  slips: Slips,
  room: Room,
) {
  longest = built_in.words.filter(word => word.signs.size >= 6)
  for word in [built_in.words[pick % built_in.words.size], longest[pick % longest.size]] {
    typed = mangled(word, slips)
    var learner = after_answer(word, typed)
    for size in [(40, 12), (room.columns, room.rows)] {
      card = learner.card_at(size)
      expect card.signs == "{word}" and card.reading == word.usual_spelling()
      expect_answer_to_outlast_tips(card, typed)
    }
  }
}

test "every built-in word is whole with extra letters after each of its own" {
  extra = each("x", "xxxxxxxxx")
  for word in built_in.words {
    typed = extra + word.usual_spelling().char_list().map(letter => "{letter}{extra}").join("")
    card = after_answer(word, typed).card_at((40, 12))
    expect card.signs == "{word}" and card.reading == word.usual_spelling()
  }
}

type Picks = List<u16> where 1 <= it.size <= 20
type NoticeRows = Int where 0 <= it <= 3

test "a phrase is whole, or has a … wherever some is left out, even under a notice" (
  picks: Picks,
  slips: Slips,
  room: Room,
  notice_rows: NoticeRows,
) {
  word = Word.parse(picks.map(pick => "{built_in.words[pick % built_in.words.size]}").join(""))
  typed = mangled(word, slips)
  var learner = after_answer(word, typed)
  learner.app.notice = List.filled(notice_rows, " ").join("\n")
  for size in [(40, 12), (room.columns, room.rows)] {
    card = learner.card_at(size)
    expect is_excerpt(card.signs, "{word}") and is_excerpt(card.reading, word.usual_spelling())
    expect word.signs.any(sign => card.signs.contains("{sign}"))
    expect_answer_to_outlast_tips(card, typed)

    // Her answer never takes room from the phrase.
    if after_answer(word, "?").card_at(size).signs == "{word}" and notice_rows == 0 {
      expect card.signs == "{word}"
    }
  }
}

test "a screen that's too low for the table says that some is left out" {
  var learner = after_answer(Word.parse(phrase), "ni{rest_of_phrase}")
  learner.session.resize((60, each(4..9)))
  expect learner.press().contains("…")
}

test "a word that's wider than the screen still shows its mistake" {
  screen = corrected("ねこ".repeat(100), "neko".repeat(99) + "reko")
  expect screen.count("you typed") == 7 and screen.contains("re  ko\nit reads")
  expect screen.starts_with("…") and screen.count("…") == 3
}

test "with a large font, a correction still shows the right answer" {
  screen = on_first_day("さかな fish", met: "さかな", size: (60, 15)).press("chigata\r")
  expect screen.contains("it reads   sa   ka  na")
}

test "a dictionary's long meaning doesn't push out the right answer" {
  meaning = "(n) one sense of many; ".repeat(100)
  screen = on_first_day("ねこ {meaning}", met: "ねこ").press("reko\r")
  expect screen.contains("it reads   ne  ko") and screen.contains("ね ends in a loop")
}

test "nor does any meaning, on any screen" (room: Room, senses: u8, pick: u16) {
  asked = built_in.words[pick % built_in.words.size]
  meaning = "a sense; ".repeat(senses)
  var learner = on_first_day("{asked} {meaning}", "{asked}", (room.columns, room.rows))
  card = read_card(learner.press("{"?".repeat(asked.signs.size)}\r"))
  expect card.reading == asked.usual_spelling()
}
