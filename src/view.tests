// These tests use the keys and read the screen. correction.tests has the corrections.
import ./fixtures { Room }
import ./kana { Kana }
import ./learner { on_first_day }
import ./word_list

test "signs are introduced until there's a word to read" {
  var learner = on_first_day("ねこ cat")
  first = learner.press()
  expect first.contains("こ is ko.") and first.contains("need another sign")
  second = learner.leave_lesson()
  expect second.contains("ね is ne.") and second.contains("1 new word:")
  third = learner.leave_lesson()
  expect third.contains("ね こ") and third.contains("2 signs, 1 of 1 word")
  expect not third.contains("cat")
}

test "a lesson lists every spelling, and warns of lookalikes that she has met" {
  screen = on_first_day("ち", met: "さ").press()
  expect screen.contains("ち is chi or ti.") and screen.contains("さ opens")
  expect not screen.contains("ら")
  expect not on_first_day("ぼ", met: "はほ").press().contains("は")
  expect on_first_day("きゅ", met: "き").press().contains("きゅ is kyu, and しゅ is shu or syu.")
}

test "a right answer shows the word's meaning" {
  var learner = on_first_day("すし sushi rolls\nす vinegar", met: "すし")
  if not learner.press().contains("す し") { _ = learner.press("su\r") }
  expect learner.press("susi\r").contains("✓ すし  sushi  sushi rolls")
}

test "a word that's asked again isn't given away by its praise" {
  screen = on_first_day("ねこ cat", met: "ねこ").press("neko\r")
  expect screen.contains("✓") and not screen.contains("neko") and not screen.contains("cat")
}

test "no keys bring a word's spelling or meaning while it's being asked" (keys: List<u8>) {
  var learner = on_first_day(each("ねこ cat", "ねこ cat\nいぬ dog"))
  for key in keys.first_items(25) {
    right = if learner.app.drill.stage is :reading(asked) { asked.usual_spelling() } else { "" }
    choices: List<Text> = ["{right}\r", "{right}\r", "?\r", "+", "\t\t"]
    learner.look(500ms)
    screen = learner.press(choices[key % choices.size])
    if learner.app.drill.stage is :reading(asked) {
      expect not screen.contains(asked.usual_spelling()) and not screen.contains(asked.meaning)
    }
  }
}

test "a dictionary's long meanings don't push out the new sign" {
  meaning = "(n) one sense of many; ".repeat(100)
  card = on_first_day("あ {meaning}\nあお blue", met: "お").press()
  expect card.contains("│  あ  │") and card.contains("separate tick") and card.contains("あお blue")
}

test "a long notice leaves room for the first lesson" {
  var learner = on_first_day("ねこ", size: (40, 12))
  learner.app.notice = word_list.parse("ア\nイ\nウ").describe_skipped()
  screen = learner.press()
  expect screen.contains("こ is ko.") and screen.contains("Skipped 3 lines.")
}

// Where a line wraps makes no difference to this.
fn has_text(screen: Str, text: Str) -> Bool {
  screen.words().list().join("").contains(text.words().list().join(""))
}

test "however crowded a lesson is, it shows its sign and all of its spellings" (
  room: Room,
  senses: u8,
) {
  meaning = "a sense; ".repeat(senses)
  for sign in Kana.all {
    example = word_list.built_in.words.first_where(word => word.signs.has(sign))
      else panic("every sign has a word")
    met = word.glyphs(Kana.all.filter(other => other != sign))
    screen = on_first_day("{example} {meaning}", met, (room.columns, room.rows)).press()
    expect screen.contains("│  {sign}  │") and has_text(screen, lesson.explanation(sign))
  }
}

test "however crowded the screen is, it shows the word and her answer" (
  room: Room,
  senses: u8,
  pick: u16,
) {
  asked = word_list.built_in.words[pick % word_list.built_in.words.size]
  meaning = "a sense; ".repeat(senses)
  var learner = on_first_day("{asked} {meaning}", "{asked}", (room.columns, room.rows))
  typed = "?".repeat(asked.signs.size)
  expect has_text(learner.press(typed), "{asked}{typed}_")
}

test "the chart has a place for every sign, and lists their other spellings" {
  chart = on_first_day("ねこ", met: word.glyphs(Kana.all)).press("\t")
  expect Kana.all.all(sign => chart.contains("{sign}"))
  expect chart.contains("さ sa  し shi す su") and chart.contains("し si, ち ti")
}

test "the chart hides the signs to come, and lists her mix-ups" {
  chart = on_first_day("いぬ", met: "いぬ").press("ime\r\rime\r\t")
  expect not chart.contains("あ") and chart.contains("ぬ as め ×2  ぬ ends in a small loop")
}

test "any keys can be pressed on a screen of any size" (columns: u8, rows: u8, keys: List<u8>) {
  var learner =
    on_first_day("まっちゃ tea\nちち\nま\nまま\nちま\nまち\nさ", size: (Int(columns), Int(rows)))
  choices: [Str] = ["\r", "\r", "\r", "ma", "chi", "t", "?", "+", "\t", "\x7f", "é"]
  for key in keys.first_items(25) {
    learner.look(500ms)
    _ = learner.press(choices[key % choices.size])
  }
}
