import ./kana { Kana }

fn entries(text: Str) -> List<Text> { parse(text).words.map(word => "{word}={word.meaning}") }

test "a meaning may follow a space, a tab or a comma" {
  expect entries("ねこ cat\nいぬ\tdog\r\nあし,leg, foot\nうみ\u{3000}sea\n  そら  ")
    == ["ねこ=cat", "いぬ=dog", "あし=leg, foot", "うみ=sea", "そら="]
}

test "comments, blank lines and repeats are passed over quietly" {
  text = "\u{feff}# animals\n\nねこ cat\nねこ again\n"
  expect entries(text) == ["ねこ=cat"] and parse(text).skipped.is_empty()
}

test "a carriage return alone ends a line" {
  expect entries("ねこ cat\rいぬ dog\r") == ["ねこ=cat", "いぬ=dog"]
}

test "a separate voicing mark joins its sign" { expect entries("かき\u{3099} key") == ["かぎ=key"] }

test "a line that isn't a word is skipped, with its number and the reason" {
  list = parse("猫 cat\nいぬ\n\nあっ\n,comma")
  expect list.words.size == 1
  expect list.skipped == [
    SkippedLine { number: 1, reason: :unknown_sign('猫') },
    SkippedLine { number: 4, reason: :misplaced(:small_tsu) },
    SkippedLine { number: 5, reason: :empty },
  ]
}

test "however its lines end, each is read or reported by its number" (lines: List<(Bool, u8)>) {
  endings: [Str] = ["\n", "\r\n", "\r"]
  var text = "", words = List<Word>(), numbers = List<Int>()
  for index, (is_hiragana, ending) in lines.first_items(built_in.words.size) {
    word = built_in.words[index]
    text.add(if is_hiragana { "{word} {word.meaning}" } else { "猫 cat" })
    text.add(endings[ending % endings.size])
    if is_hiragana { words.push(word) } else { numbers.push(index + 1) }
  }

  list = parse(text)
  expect list.words == words and list.skipped.map(line => line.number) == numbers
}

test "a spreadsheet's quoted words and meanings are read" {
  text = """
    "ねこ","cat, kitten","n5"
    いぬ,"a ""good"" dog"
    うみ、sea
    いただきます "let's eat", said before meals
    ねこ puss
    """
  expect parse(text).skipped.is_empty()
  expect entries(text) == [
    "ねこ=cat, kitten",
    `いぬ=a "good" dog`,
    "うみ=sea",
    `いただきます="let's eat", said before meals`,
  ]
}

test "a quote that isn't closed ends with its line" {
  text = "\"ねこ,cat\nいぬ,\"dog\n\"うみ\",\"\""
  expect entries(text) == [`いぬ="dog`, "うみ="]
  expect parse(text).describe_skipped()
    == "Skipped 1 line. Line 1: the word doesn't end with a closing quote."
}

test "a badly quoted word is reported, and isn't taken for a repeat or a comment" {
  line =
    each(`"ねこ`, `"ねこ"cat`, `"ね"こ`, `"ねこ""`, `ねこ"`, `"ねこ,cat"`, `"#ねこ"`, `"",cat`, `"`)
  list = parse("ねこ\n{line}")
  expect list.words.size == 1 and list.skipped.map(skipped => skipped.number) == [2]
}

test "a meaning that isn't a whole quoted cell stays as it's written" {
  meaning = each(`"a" or "b"`, `"a" ,b`, `"a"、b`, `"a""`, `a,"b"`, `a ""b""`, `"`, "a、b、")
  expect entries("ねこ,{meaning}") == ["ねこ={meaning}"]
}

test "a meaning after a space keeps its quotes" {
  gap = each(" ", "\u{3000}", ", ")
  expect entries("ねこ{gap}\"cat\", a pet") == [`ねこ="cat", a pet`]
}

fn text_from(parts: [Str], picks: [u8]) -> Text {
  picks.map(pick => parts[pick % parts.size]).join("")
}

test "any meaning is read back from its quoted cell" (picks: List<u8>) {
  meaning = text_from([`"`, ",", "\t", " ", "、", "#", "a", "猫"], picks)
  cell = "\"{meaning.replace(`"`, `""`)}\""
  line =
    "{each("ねこ", `"ねこ"`)}{each(",", "\t", "、", " ,")}{cell}{each("", ",", "\tn5", `,"n5"`)}"
  expect entries(line) == ["ねこ={meaning}"]
}

test "whatever quotes a line has, it's read or reported, and so is the next" (picks: List<u8>) {
  line = text_from([`"`, `"ねこ"`, "ねこ", ",", "\t", " ", "、", "a"], picks)
  list = parse("{line}\n\"いぬ\",\"dog\"")
  expect list.words.last() == Word.parse("いぬ", "dog")
  expect list.words.size + list.skipped.size == if line.is_blank() { 1 } else { 2 }
}

test "any text can be parsed" (text: Text) {
  expect parse(text).words.all(word => not word.signs.is_empty())
}

test "every line of the built-in list is a different word, with a meaning" {
  lines = built_in_text.lines().count(line => not line.is_empty() and not line.starts_with("#"))
  expect built_in.words.size == lines
  expect built_in.words.all(word => not word.meaning.is_empty())
}

test "the built-in list has at least two words for each sign" {
  sign = each(Kana.all)
  expect built_in.words.count(word => word.signs.has(sign)) >= 2
}
