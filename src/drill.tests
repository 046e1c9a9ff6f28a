import ./fixtures { add_readings, first_day, having_met, words_of }
import ./marks { MixUp }
import ./word_list { built_in }

fn drill_of(list: Str) -> Drill { Drill.new(words_of(list), Progress.new(), first_day, 1) }

// Plays until every word can be read, misreading this share of the sounds. Returns how many answers
// that took. It keeps its own list of the signs that it has been shown.
fn answers_to_finish(words: Words, percent_wrong: Int, seed: Int) -> Int {
  var drill = Drill.new(words, Progress.new(), first_day, seed), rng = random.new(seed + 1)
  var shown = Set<Kana>(), answers = 0
  while drill.readable_count < words.size and answers < 5000 {
    match copy drill.stage {
      :meeting(lesson) => {
        expect shown.add(lesson.sign)
        before = drill.readable_count
        drill.move_on(first_day)
        expect drill.readable_count == before + lesson.unlocked
      }
      :reading(word) => {
        expect word.signs.all(sign => shown.has(sign))
        spellings = word.sounds().map(sound => {
          if rng.below(100) < percent_wrong { "?" } else { sound.spellings[0] }
        })

        expect drill.submit(spellings.join(""), first_day) == not spellings.has("?")
        answers += 1
      }
      :correcting(_, _) => drill.move_on(first_day)
      :reviewed(_) => panic("nothing is due on the first day")
    }
  }

  answers
}

test "a perfect reader gets through the built-in list in a few hundred words" {
  expect 200 < answers_to_finish(built_in.words, 0, each(1, 2)) < 500
}

test "someone who misses one sound in ten gets through it too" {
  set_time_limit(120s)
  expect answers_to_finish(built_in.words, 10, each(1, 2)) < 1500
}

test "any list can be finished" (picks: List<u16>, first: u16, seed: u8) {
  words = ([first] + picks.first_items(10)).map(pick => built_in.words[pick % built_in.words.size])
  expect answers_to_finish(words, 0, seed) < 500
}

test "someone who gets everything wrong is given no more signs" {
  var drill = Drill.new(built_in.words, Progress.new(), first_day, 1)
  while drill.stage is :meeting(_) { drill.move_on(first_day) }
  for _ in 0..50 {
    expect not drill.submit("?", first_day)
    drill.move_on(first_day)
    expect drill.stage is :reading(_)
  }
}

test "a mistake is recorded against the sign that was misread, and no other" {
  var drill = drill_of("ねこ")
  while drill.stage is :meeting(_) { drill.move_on(first_day) }
  expect not drill.submit("reko", first_day)
  expect drill.progress.readings[:ne] == [:mistaken_for(:re)]
  expect drill.progress.readings[:ko] == [:right]
  expect drill.progress.readings.size == 2
}

test "swapped letters are wrong, but the word's other signs add to their runs" {
  var drill = drill_of("ひよこ")
  while drill.stage is :meeting(_) { drill.move_on(first_day) }
  expect drill.submit("hiyoko", first_day) and not drill.submit("ihyoko", first_day)
  expect [Kana.hi, Kana.yo, Kana.ko].map(sign => drill.progress.streak(sign)) == [0, 2, 2]
}

test "a sign that's misread is set back, even if it's read right later in the word" {
  var drill = drill_of("ももももも")
  drill.move_on(first_day)
  expect drill.submit("momomomomo", first_day) and drill.progress.has_learned(:mo)
  expect not drill.submit("mamomomomo", first_day)
  expect drill.progress.streak(:mo) == 0
  expect drill.progress.times_made(MixUp { shown: :mo, read_as: :ma }) == 1
}

test "skipping ahead offers the next sign, if there is one" {
  var drill = drill_of("あ ああ あああ ああああ あああああ い")
  drill.move_on(first_day)
  expect drill.stage is :reading(_)
  drill.skip_ahead()
  expect drill.stage is :meeting(Lesson { sign: :i, unlocked: 1, .. })
  drill.move_on(first_day)
  drill.skip_ahead()
  expect drill.stage is :reading(_)
}

test "if the newest sign is in no word, the latest that is in one has to be learned" {
  (order, is_lesson) = each(("いぬねこうみそらか", false), ("らいぬねこうみそか", true))
  var progress = having_met(order)
  for sign in progress.readings.keys() {
    add_readings(edit progress, if sign is :ra { 1 } else { 4 }, sign, :right)
  }

  drill = Drill.new(words_of("いぬ ねこ うみ そら こい はい"), progress, first_day, 1)
  expect if is_lesson { drill.stage is :meeting(_) } else { drill.stage is :reading(_) }
}
