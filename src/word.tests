import ./reference { Entry }
import ./word_list { built_in }

// Each sound of the word, with its spellings.
fn spelled(text: Str) -> Text {
  sounds = Word.parse(text).sounds()
  sounds.map(sound => "{glyphs(sound.signs)} {sound.spellings.join("/")}").join(", ")
}

test "the plain and voiced signs follow the Hepburn chart" {
  (row, usual) = each(
    ("あいうえおかきくけこ", "aiueokakikukeko"),
    ("さしすせそたちつてと", "sashisusesotachitsuteto"),
    ("なにぬねのはひふへほ", "naninunenohahifuheho"),
    ("まみむめもやゆよらりるれろわをん", "mamimumemoyayuyorarirurerowawon"),
    ("がぎぐげござじずぜぞだぢづでど", "gagigugegozajizuzezodajizudedo"),
    ("ばびぶべぼぱぴぷぺぽ", "babibubebopapipupepo"),
  )
  expect Word.parse(row).usual_spelling() == usual
}

test "the other systems' spellings are listed too" {
  expect spelled("しちつふ") == "し shi/si, ち chi/ti, つ tsu/tu, ふ fu/hu"
  expect spelled("じぢづを") == "じ ji/zi, ぢ ji/di/zi, づ zu/du, を wo/o"
}

test "a glide joins the sign before it" {
  expect spelled("きゃにゅひょみゃりゅ") == "きゃ kya, にゅ nyu, ひょ hyo, みゃ mya, りゅ ryu"
  expect spelled("ぎょびゃぴゅ") == "ぎょ gyo, びゃ bya, ぴゅ pyu"
  expect spelled("しゃちゅじょ") == "しゃ sha/sya, ちゅ chu/tyu, じょ jo/jyo/zyo"
  expect spelled("ぢゃ") == "ぢゃ ja/jya/dya/zya"
  expect spelled("きや") == "き ki, や ya"
}

test "a small tsu doubles the consonant after it" {
  expect spelled("きって") == "き ki, って tte"
  expect spelled("ざっし") == "ざ za, っし sshi/ssi"
  expect spelled("まっちゃ") == "ま ma, っちゃ tcha/ccha/ttya"
  expect spelled("みっつ") == "み mi, っつ ttsu/ttu"
}

test "n may be m only before b, p and m" {
  expect spelled("さんぽ") == "さ sa, ん n/nn/n'/m, ぽ po"
  expect spelled("ほんや") == "ほ ho, ん n/nn/n', や ya"
}

test "ha is also wa at the end of a greeting" {
  expect spelled("こんばんは").ends_with("は wa/ha")
  expect spelled("はは") == "は ha, は ha"
}

test "what can't be read aloud isn't a word" {
  expect Word.parse("") fails :empty
  expect Word.parse("ねコ") fails :unknown_sign('コ')
  expect Word.parse(each("ゃ", "かゃ", "きゃゃ")) fails :misplaced(:small_ya)
}

test "a small tsu needs a consonant to double" {
  expect Word.parse(each("あっ", "あっあ", "あっん", "あっった", "あっを")) fails :misplaced(
    :small_tsu
  )
}

test "a word's sounds use each sign once, and can all be spelled" (signs: List<Kana>) {
  word = Word.parse(glyphs(signs)) catch _ { return }
  expect word.sounds().flat_map(sound => sound.signs) == signs
  expect word.sounds().all(sound => not sound.spellings.is_empty())
}

fn sounds_of(text: Str) -> List<Entry>? {
  word = Word.parse(text) catch _ { return none }
  word.sounds().map(sound => Entry { glyphs: glyphs(sound.signs), spellings: sound.spellings })
}

// No sound has more than three signs, and ん looks only one sign ahead.
test "any one, two or three signs are read as the reference reads them, or refused if it can't" {
  set_time_limit(120s)
  endings = Kana.all.map(sign => "{sign}") + [""]
  for first in Kana.all {
    for second in endings {
      for third in endings {
        text = "{first}{second}{third}"
        expect sounds_of(text) == reference.sounds_of(text)
      }
    }
  }
}

test "the built-in words and the greetings are read as the reference reads them" {
  for word in built_in.words { expect sounds_of("{word}") == reference.sounds_of("{word}") }
  for greeting in reference.greetings {
    for text in ["{greeting}", "{greeting}は", "は{greeting}"] {
      expect sounds_of(text) == reference.sounds_of(text)
    }
  }
}
