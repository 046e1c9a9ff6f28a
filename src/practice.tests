import random
import ./marking { Mark, Reading }
import ./word_list

const today = 0

fn list(text: Str) -> List<Word> { word_list.parse(text.replace(" ", "\n")).words }

fn Progress.repeat(edit self, times: Int, sign: Kana, reading: Reading) {
  @introduce(sign, today)
  for _ in 0..times { @record([Mark { sign, reading }], today) }
}

// The signs are introduced in this order.
fn having_learned(glyphs: Str) -> Progress {
  var progress = Progress.new()
  for sign in Word.parse(glyphs).signs { progress.repeat(4, sign, :right) }
  progress
}

// How many of a thousand words that are chosen have this sign.
fn turns_for(sign: Kana, words: [Word], progress: Progress) -> Int {
  var rng = random.new(1)
  List
    .filled_by(1000, _ => choose_word(words, [], progress, edit rng))
    .count(word => word.signs.has(sign))
}

test "the newest sign has to be learned before another comes" {
  words = list("あい あお いえ え あう")
  var progress = having_learned("あいえお")
  progress.repeat(3, :u, :right)
  expect not is_ready_for_more(words, progress)
  progress.repeat(1, :u, :right)
  expect is_ready_for_more(words, progress)
}

test "an older sign that's missed has to be read right once" {
  words = list("あい あお いえ え あう")
  var progress = having_learned("あいえおう")
  progress.repeat(1, :i, :garbled)
  expect not is_ready_for_more(words, progress)
  progress.repeat(1, :i, :right)
  expect is_ready_for_more(words, progress)
}

test "a sign with no word yet holds nothing up, and nor do too few words" {
  var progress = having_learned("あいえおう")
  progress.introduce(:ka, today)
  expect is_ready_for_more(list("あい あお いえ え あう"), progress)
  expect is_ready_for_more(list("か あか いか かい"), progress)
}

test "a new sign gets most of the turns, and the old ones still get some" {
  var progress = having_learned("あいうえ")
  progress.introduce(:o, today)
  words = list("あ い う え お")
  expect turns_for(:o, words, progress) > 700 and turns_for(:a, words, progress) > 20
}

test "a lookalike gets more turns after another sign is taken for it" {
  var progress = having_learned("あいうえおめぬ")
  progress.repeat(1, :nu, :mistaken_for(:me))
  words = list("あ い う え お め ぬ")
  expect turns_for(:me, words, progress) > 2 * turns_for(:a, words, progress)
}

test "a word comes twice running only if it's the only one" (seed: u8) {
  var rng = random.new(seed)
  words = list("あ い")
  expect choose_word(words, words, having_learned("あい"), edit rng) == words[0]
  expect choose_word(words[..1], words[..1], having_learned("あい"), edit rng) == words[0]
}
