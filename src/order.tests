import ./fixtures { words_of }
import ./word { glyphs }
import ./word_list { built_in }

fn full_order(words: [Word]) -> List<Kana> {
  var progress = Progress.new(), order = List<Kana>()
  while next_sign(words, progress) is some(sign) {
    progress.introduce(sign, 0)
    order.push(sign)
  }

  order
}

fn order_for(list: Str) -> Text { glyphs(full_order(words_of(list))) }

fn readable_after(signs: [Kana]) -> Int {
  built_in.words.count(word => word.signs.all(sign => signs.has(sign)))
}

test "a sign that finishes words comes before one that's only common" {
  expect order_for("もも かさ かに かめ").starts_with("もか")
}

test "when no sign finishes a word, the nearest words decide" {
  expect order_for("あいうえお ねこ") == "こねあいうえお"
  expect order_for("あい ねこ ねつ").starts_with("ね")
}

test "a word is no further off for repeating its signs" {
  expect order_for("さかな わくわく") == "くわかさな"
}

test "the order depends on which signs each word needs, and not on how often" (
  picks: List<(u16, u8)>,
) {
  var plain = List<Word>(), repeated = List<Word>()
  for (pick, times) in picks.first_items(12) {
    word = built_in.words[pick % built_in.words.size]
    plain.push(word)
    repeated.push(Word.parse("{word}".repeat(1 + times % 3)))
  }

  expect full_order(repeated) == full_order(plain)
}

test "there's nothing to introduce for an empty list" { expect order_for("") == "" }

test "the built-in list brings every sign, and words much sooner than the chart's order" {
  order = full_order(built_in.words)
  expect order.size == Kana.all.size and Kana.all.all(sign => order.has(sign))
  expect readable_after(order[..10]) >= 50
  for count in [5, 10, 20, 30] {
    expect 10 * readable_after(order[..count]) >= 14 * readable_after(Kana.all[..count])
  }
}
