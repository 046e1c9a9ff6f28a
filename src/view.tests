// These tests use the keys and read the screen.
import ./fixtures { Room }
import ./kana { Kana }
import ./learner { on_first_day }
import ./reference
import ./word_list

test "signs are introduced until there's a word to read" {
  var learner = on_first_day("ねこ cat")
  first = learner.press()
  expect first.contains("こ is ko.") and first.contains("need another sign")
  second = learner.leave_lesson()
  expect second.contains("ね is ne.") and second.contains("1 new word:")
  third = learner.leave_lesson()
  expect third.contains("ね こ") and third.contains("2 signs, 1 of 1 word")
  expect not third.contains("cat")
}

test "a lesson lists every spelling, and warns of lookalikes that she has met" {
  screen = on_first_day("ち", met: "さ").press()
  expect screen.contains("ち is chi or ti.") and screen.contains("さ opens")
  expect not screen.contains("ら")
  expect not on_first_day("ぼ", met: "はほ").press().contains("は")
  expect on_first_day("きゅ", met: "き").press().contains("きゅ is kyu, and しゅ is shu or syu.")
}

test "a right answer shows the word's meaning" {
  var learner = on_first_day("すし sushi rolls\nす vinegar", met: "すし")
  if not learner.press().contains("す し") { _ = learner.press("su\r") }
  expect learner.press("susi\r").contains("✓ すし  sushi  sushi rolls")
}

test "a word that's asked again isn't given away by its praise" {
  screen = on_first_day("ねこ cat", met: "ねこ").press("neko\r")
  expect screen.contains("✓") and not screen.contains("neko") and not screen.contains("cat")
}

test "no keys bring a word's spelling or meaning while it's being asked" (keys: List<u8>) {
  var learner = on_first_day(each("ねこ cat", "ねこ cat\nいぬ dog"))
  for key in keys.first_items(25) {
    right = if learner.app.drill.stage is :reading(asked) { asked.usual_spelling() } else { "" }
    choices: List<Text> = ["{right}\r", "{right}\r", "?\r", "+", "\t\t"]
    learner.look(500ms)
    screen = learner.press(choices[key % choices.size])
    if learner.app.drill.stage is :reading(asked) {
      expect not screen.contains(asked.usual_spelling()) and not screen.contains(asked.meaning)
    }
  }
}

// The lines of the correction for this answer, without their margins.
fn corrected(glyphs: Str, typed: Str) -> Text {
  lines = on_first_day(glyphs, met: glyphs).press("{typed}\r").lines().map(line => "{line.trim()}")
  lines[2..lines.size - 1].filter(line => not line.is_empty()).join("\n")
}

test "a correction lines up each sound with what was typed for it" {
  expect corrected("しゅっぱつ", "shobatsuu") == """
    しゅ  っぱ  つ
    you typed  sho   ·ba   tsu  u
    it reads   shu   ppa   tsu
    You read ゅ as ょ. Small ゅ joins the sign before it: きゅ is kyu, and しゅ
    is shu or syu.
    You left out っ. Small っ doubles the next consonant, so きって is kitte.
    You read ぱ as ば. ぱ is pa.
    They look alike: ぱ has a small circle, and ば has two ticks.
    The extra "u" counts against no sign.
    """
}

test "a word that's wider than the screen still shows its mistake" {
  screen = corrected("ねこ".repeat(100), "neko".repeat(99) + "reko")
  expect screen.count("you typed") == 7 and screen.contains("re  ko\nit reads")
  expect screen.starts_with("…") and screen.count("…") == 3
}

test "a dictionary's long meanings don't push out the new sign, or the right answer" {
  meaning = "(n) one sense of many; ".repeat(100)
  card = on_first_day("あ {meaning}\nあお blue", met: "お").press()
  expect card.contains("│  あ  │") and card.contains("separate tick") and card.contains("あお blue")

  screen = on_first_day("ねこ {meaning}", met: "ねこ").press("reko\r")
  expect screen.contains("it reads   ne  ko") and screen.contains("ね ends in a loop")
}

test "with a large font, a correction still shows the right answer" {
  screen = on_first_day("さかな fish", met: "さかな", size: (60, 15)).press("chigata\r")
  expect screen.contains("it reads   sa   ka  na")
}

test "a long notice leaves room for the first lesson" {
  var learner = on_first_day("ねこ", size: (40, 12))
  learner.app.notice = word_list.parse("ア\nイ\nウ").describe_skipped()
  screen = learner.press()
  expect screen.contains("こ is ko.") and screen.contains("Skipped 3 lines.")
}

// Where a line wraps makes no difference to this.
fn has_text(screen: Str, text: Str) -> Bool {
  screen.words().list().join("").contains(text.words().list().join(""))
}

test "however crowded a lesson is, it shows its sign and all of its spellings" (
  room: Room,
  senses: u8,
) {
  meaning = "a sense; ".repeat(senses)
  for sign in Kana.all {
    example = word_list.built_in.words.first_where(word => word.signs.has(sign))
      else panic("every sign has a word")
    met = word.glyphs(Kana.all.filter(other => other != sign))
    screen = on_first_day("{example} {meaning}", met, (room.columns, room.rows)).press()
    expect screen.contains("│  {sign}  │") and has_text(screen, lesson.explanation(sign))
  }
}

test "however crowded the screen is, it shows the word, her answer and then the right one" (
  room: Room,
  senses: u8,
  pick: u16,
) {
  asked = word_list.built_in.words[pick % word_list.built_in.words.size]
  meaning = "a sense; ".repeat(senses)
  var learner = on_first_day("{asked} {meaning}", "{asked}", (room.columns, room.rows))
  typed = "?".repeat(asked.signs.size)
  expect has_text(learner.press(typed), "{asked}{typed}_")

  screen = learner.press("\r")
  spelled = screen.lines().filter_map(line => line.trim().strip_prefix("it reads")).join("")
  expect has_text(spelled, asked.usual_spelling())
}

test "a sign that she doesn't know is explained, once" {
  expect corrected("ももや", "??ya").ends_with("mo  mo  ya\nも is mo.")
}

test "one ? for a combined sound isn't told off for leaving a sign out" {
  screen = corrected("じゅう", "?u")
  expect screen.contains("じ is ji or zi.\nSmall ゅ joins") and not screen.contains("left out")
  expect corrected("じゅう", "?").contains("You left out う.")
}

const wa_remark = "は is usually ha, but at the end of this word it's said wa."

test "a missed は at the end of a greeting is explained as wa" {
  var learner = on_first_day("こんにちは", met: "こんにちは")
  screen = learner.press("konnichi?\r")
  expect screen.contains(wa_remark) and not screen.contains("は is ha.")
  expect learner.signs_set_back() == "は"
}

test "any other は, and its lesson, say that it's ha" {
  expect corrected("はな", "wana").contains("You read は as わ. は is ha.")
  expect corrected("はは", "hawa").contains("You read は as わ. は is ha.")
  expect on_first_day("こんにちは", met: "こんにち").press().contains("は is ha.")
}

const stops = ascii_set(",.")

test "however a sign is missed, its remark has the spelling that's shown under it" {
  plain = reference.entries.filter(entry => entry.glyphs.char_count() == 1)
  for text in reference.greetings.map(text => "{text}") + plain.map(entry => "え{entry.glyphs}") {
    sounds = reference.sounds_of(text) else panic("it's not a word")
    for at, sound in sounds {
      for slip in ["?", "", "x", if sound.glyphs == "ぺ" { "ro" } else { "pe" }] {
        var typed = sounds.map(other => other.spellings[0])
        shown = replace(edit typed[at], slip)
        (_, remark) = corrected(text, typed.join("")).cut_text("{sound.glyphs} is ")
        expect remark is some(said) and said.words().any(part => part.trim_chars(stops) == shown)
      }
    }
  }
}

const long_vowel_remark = "Type every sign, even in a long vowel."

test "a long vowel that's typed as books print it is wrong, and is explained once" {
  (text, typed, blamed, remarks) = each(
    ("とうきょう", "tookyoo", "う", 1),
    ("とうきょう", "tokyo", "う", 1),
    ("とうきょう", "to?kyo", "う", 1),
    ("ふうせん", "fusen", "う", 1),
    ("せんせい", "sensee", "い", 1),
    ("ありがとう", "arigato?", "う", 0),
    ("かう", "ka", "う", 0),
    ("うそ", "so", "う", 0),
  )
  var learner = on_first_day(text, met: text)
  expect learner.press("{typed}\r").count(long_vowel_remark) == remarks
  expect learner.signs_set_back() == blamed
}

test "a vowel is long by the word's sounds, and not by the ones that she typed" {
  expect corrected("とうふ", "tafu").contains(long_vowel_remark)
  expect not corrected("かう", "ko").contains(long_vowel_remark)
}

test "after any sound, only the five book spellings bring the remark on long vowels" {
  book_spellings: [Str] = ["oう", "oうo", "uう", "eい", "eいe"]
  for entry in reference.entries {
    spelling = entry.spellings[0]
    for vowel in "あいうえお".chars {
      for slip in ["", "o", "e", "?"] {
        screen = corrected("{entry.glyphs}{vowel}か", "{spelling}{slip}ka")
        expect screen.contains(long_vowel_remark)
          == book_spellings.has("{spelling.last_bytes(1)}{vowel}{slip}")
      }
    }
  }
}

test "a mix-up that's repeated is counted" {
  var learner = on_first_day("いぬ", met: "いぬ")
  expect learner.press("ime\r").contains("They look alike: ぬ ends in a small loop")
  expect learner.press("\rime\r").contains("Mixed up 2 times lately: ぬ ends in a small loop")
  expect not learner.press("\riko\r").contains("loop")
}

test "capitals, spaces and Backspace don't spoil an answer" {
  erase = each("\x7f", "\x08")
  expect on_first_day("ねこ", met: "ねこ").press("{erase}Ne kx{erase}o").contains(" neko_")
}

test "typing kana brings a hint, until the next key" {
  var learner = on_first_day("ねこ", met: "ねこ")
  expect learner.press("ね").contains("Latin letters") and learner.app.typed == ""
  expect not learner.press("n").contains("Latin letters")
}

test "Enter with nothing typed counts against nothing" {
  var learner = on_first_day("ねこ", met: "ねこ")
  expect learner.press("\r\r").contains("ね こ")
  expect learner.app.drill.progress.readings[:ne].is_empty()
}

test "+ brings the next sign, and drops what was typed" {
  var learner = on_first_day("あ\nああ\nあああ\nああああ\nあああああ\nい", met: "あ")
  expect learner.press("a+").contains("い is i.") and learner.app.typed == ""
}

test "the chart takes no letters, and leaves the answer as it was" {
  var learner = on_first_day("ねこ", met: "ねこ")
  expect learner.press("ne\txyz\r").contains("ね ne")
  expect learner.press("\t").contains(" ne_")
}

test "the chart has a place for every sign, and lists their other spellings" {
  chart = on_first_day("ねこ", met: word.glyphs(Kana.all)).press("\t")
  expect Kana.all.all(sign => chart.contains("{sign}"))
  expect chart.contains("さ sa  し shi す su") and chart.contains("し si, ち ti")
}

test "the chart hides the signs to come, and lists her mix-ups" {
  chart = on_first_day("いぬ", met: "いぬ").press("ime\r\rime\r\t")
  expect not chart.contains("あ") and chart.contains("ぬ as め ×2  ぬ ends in a small loop")
}

test "any keys can be pressed on a screen of any size" (columns: u8, rows: u8, keys: List<u8>) {
  var learner =
    on_first_day("まっちゃ tea\nちち\nま\nまま\nちま\nまち\nさ", size: (Int(columns), Int(rows)))
  choices: [Str] = ["\r", "\r", "\r", "ma", "chi", "t", "?", "+", "\t", "\x7f", "é"]
  for key in keys.first_items(25) {
    learner.look(500ms)
    _ = learner.press(choices[key % choices.size])
  }
}
