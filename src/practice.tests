import random
import ./fixtures { add_readings, first_day, having_met, words_of }

// How many of a thousand words that are chosen have this sign.
fn turns_for(sign: Kana, words: [Word], progress: Progress) -> Int {
  var rng = random.new(1)
  List
    .filled_by(1000, _ => choose_word(words, [], progress, edit rng))
    .count(word => word.signs.has(sign))
}

test "the newest sign has to be learned before another comes" {
  words = words_of("あい あお いえ え あう")
  var progress = having_met("あいえお", times_right: 4)
  progress.introduce(:u, first_day)
  add_readings(edit progress, 3, :u, :right)
  expect not is_ready_for_more(words, progress)
  add_readings(edit progress, 1, :u, :right)
  expect is_ready_for_more(words, progress)
}

test "an older sign that's missed has to be read right once" {
  words = words_of("あい あお いえ え あう")
  var progress = having_met("あいえおう", times_right: 4)
  add_readings(edit progress, 1, :i, :garbled)
  expect not is_ready_for_more(words, progress)
  add_readings(edit progress, 1, :i, :right)
  expect is_ready_for_more(words, progress)
}

test "a sign with no word yet holds nothing up, and nor do too few words" {
  var progress = having_met("あいえおう", times_right: 4)
  progress.introduce(:ka, first_day)
  expect is_ready_for_more(words_of("あい あお いえ え あう"), progress)
  expect is_ready_for_more(words_of("か あか いか かい"), progress)
}

test "a new sign gets most of the turns, and the old ones still get some" {
  var progress = having_met("あいうえ", times_right: 4)
  progress.introduce(:o, first_day)
  words = words_of("あ い う え お")
  expect turns_for(:o, words, progress) > 700 and turns_for(:a, words, progress) > 20
}

test "a lookalike gets more turns after another sign is taken for it" {
  var progress = having_met("あいうえおめぬ", times_right: 4)
  add_readings(edit progress, 1, :nu, :mistaken_for(:me))
  words = words_of("あ い う え お め ぬ")
  expect turns_for(:me, words, progress) > 2 * turns_for(:a, words, progress)
}

test "a word comes twice running only if it's the only one" (seed: u8) {
  var rng = random.new(seed)
  words = words_of("あ い")
  progress = having_met("あい", times_right: 4)
  expect choose_word(words, words, progress, edit rng) == words[0]
  expect choose_word(words[..1], words[..1], progress, edit rng) == words[0]
}
