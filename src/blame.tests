// Rule 3: a mistake counts only against the signs that it affects.
//
// These tests make slips in right answers, so they know which signs each one touched without asking
// the program. Some answers can come from several slips, and then any of those may be blamed.
import random
import ./kana { Kana }
import ./lookalikes { are_alike }
import ./marking { divide }
import ./marks { Mark, Piece }
import ./reference { Entry, answers_for, sounds_of }
import ./word { Word, glyphs }
import ./word_list { built_in }

// `touched` has the positions of the signs that should be blamed.
data Slip { typed: Text, touched: List<Int> }

// The built-in words, and every combined or doubled sound among signs that could claim its letters.
fn sample_words() -> List<Word> {
  joined = reference.entries.filter(entry => entry.glyphs.char_count() > 1)
  built_in.words + joined.flat_map(entry => {
    ["や{entry.glyphs}よば", "すん{entry.glyphs}う"].map(text => Word.parse(text))
  })
}

fn reference_sounds(word: Word) -> List<Entry> { sounds_of("{word}") else panic("it's not a word") }

fn answers(signs: [Kana]) -> List<Text> { answers_for(sounds_of(glyphs(signs)) else return []) }

// Every right answer, as the letters for each sign.
fn answers_by_sign(word: Word) -> List<List<Text>> {
  var found: List<List<Text>> = [[]]
  for sound in reference_sounds(word) {
    found = found.flat_map(start => {
      sound.spellings.map(spelling => start + share_out(sound.glyphs.char_list(), spelling))
    })
  }

  found
}

fn share_out(sound: [Char], spelling: Str) -> List<Text> {
  if sound.size == 1 { return [spelling] }
  first_size = if sound[0] is 'っ' { 1 } else { spelling.find('y') else (spelling.size - 1) }
  ["{spelling[..first_size]}"] + share_out(sound[1..], spelling[first_size..])
}

fn lookalikes_of(sign: Kana) -> List<Kana> { Kana.all.filter(other => are_alike(sign, other)) }

fn positions(start: Int, count: Size) -> List<Int> {
  List.filled_by(count, offset => start + offset)
}

// She takes one sign for a lookalike, or for any other of its kind, and spells what she sees.
fn misread_signs(word: Word) -> List<Slip> {
  var slips = List<Slip>()
  for at, sign in word.signs {
    of_its_kind = Kana.all.filter(other => {
      if sign.is_small() { sign.is_glide() and other.is_glide() } else { not other.is_small() }
    })

    for other in Set.of(of_its_kind + lookalikes_of(sign)) {
      var seen = copy word.signs
      seen[at] = other
      for typed in answers(seen) { slips.push(Slip { typed, touched: [at] }) }
    }
  }

  slips
}

// She takes each of two signs for a lookalike, or for another sign of the word, which could pull
// the division out of step.
fn misread_pairs(word: Word) -> List<Slip> {
  others = word.signs.map(sign => {
    in_word = word.signs.filter(other => other != sign and not other.is_small())
    lookalikes_of(sign) + if sign.is_small() { [] } else { in_word }
  })

  var slips = List<Slip>()
  for second in 0..word.signs.size {
    for first in 0..second {
      for pair in others[first].flat_map(x => others[second].map(y => (x, y))) {
        var seen = copy word.signs
        (seen[first], seen[second]) = pair
        typed = answers(seen).first() else continue
        slips.push(Slip { typed, touched: [first, second] })
      }
    }
  }

  slips
}

// She takes the large sign of a combined sound for any that can be joined, and the small one for a
// large や, ゆ or よ.
fn sounded_apart(word: Word) -> List<Slip> {
  joinable = Kana.all.filter(sign => sounds_of("{sign}ゃ") is not none)
  var slips = List<Slip>()
  for at, sign in word.signs {
    if not sign.is_glide() { continue }
    for pair in joinable.flat_map(lead => [Kana.ya, Kana.yu, Kana.yo].map(large => (lead, large))) {
      var seen = copy word.signs
      (seen[at - 1], seen[at]) = pair
      only_small = answers(word.signs[..at] + seen[at..])
      for typed in answers(seen) {
        slips.push(Slip { typed, touched: if only_small.has(typed) { [at] } else { [at - 1, at] } })
      }
    }
  }

  slips
}

fn unseen_signs(word: Word) -> List<Slip> {
  positions(0, word.signs.size).flat_map(at => {
    answers(word.signs[..at] + word.signs[at + 1..]).map(typed => Slip { typed, touched: [at] })
  })
}

// She doesn't see one sign, and misreads another.
fn unseen_and_misread(word: Word) -> List<Slip> {
  var slips = List<Slip>()
  for unseen in 0..word.signs.size {
    rest = Word.parse(glyphs(word.signs[..unseen] + word.signs[unseen + 1..])) catch _ { continue }
    for slip in misread_signs(rest) {
      misread = slip.touched.map(at => if at < unseen { at } else { at + 1 })
      slips.push(Slip { ..slip, touched: (misread + [unseen]).sorted() })
    }
  }

  slips
}

// She types each of these in place of each sign's letters, and leaves the rest as it is.
fn replaced_signs(word: Word, replacements: [Text]) -> List<Slip> {
  var slips = List<Slip>()
  for parts in answers_by_sign(word) {
    for at in 0..parts.size {
      for letters in replacements {
        typed = "{parts[..at].join("")}{letters}{parts[at + 1..].join("")}"
        slips.push(Slip { typed, touched: [at] })
      }
    }
  }

  slips
}

// The same, in place of each whole combined or doubled sound.
fn replaced_sounds(word: Word, replacements: [Text]) -> List<Slip> {
  sounds = reference_sounds(word)
  var slips = List<Slip>(), start = 0
  for at, sound in sounds {
    touched = positions(start, sound.glyphs.char_count())
    start += touched.size
    if touched.size == 1 { continue }

    var changed = copy sounds
    changed[at].spellings = replacements
    for typed in answers_for(changed) { slips.push(Slip { typed, touched }) }
  }

  slips
}

// She reads the first few signs, and gives up on the rest.
fn unread_endings(word: Word) -> List<Slip> {
  answers_by_sign(word).flat_map(parts => positions(1, parts.size - 1).map(at => {
    Slip { typed: parts[..at].join(""), touched: positions(at, parts.size - at) }
  }))
}

// She types ? for any of the signs.
fn unknown_signs(word: Word) -> List<Slip> {
  all = positions(0, word.signs.size)
  var slips = List<Slip>()
  for parts in answers_by_sign(word) {
    for mask in 1..(1 << parts.size) {
      touched = all.filter(at => ((mask >> at) & 1) == 1)
      typed = all.map(at => if touched.has(at) { "?" } else { "{parts[at]}" }).join("")
      slips.push(Slip { typed, touched })
    }
  }

  slips
}

// A stray letter between two sounds touches no sign. Inside a sound, it may touch one of its signs.
fn stray_letters(word: Word) -> List<Slip> {
  var slips = List<Slip>()
  for parts in answers_by_sign(word) {
    right = parts.join("")
    var places: List<(Int, List<Int>)> = [(right.size, [])], first = 0
    for sound in reference_sounds(word) {
      next = first + sound.glyphs.char_count()
      start = parts[..first].sum(part => part.size)
      places.push((start, []))
      for inside in start + 1..parts[..next].sum(part => part.size) {
        for at in first..next { places.push((inside, [at])) }
      }

      first = next
    }

    for (cut, touched) in places {
      for letter in "abcdefghijklmnopqrstuvwxyz'?".chars {
        slips.push(Slip { typed: "{right[..cut]}{letter}{right[cut..]}", touched })
      }
    }
  }

  slips
}

// Two letters of one sign come out in the wrong order.
fn swapped_letters(word: Word) -> List<Slip> {
  var slips = List<Slip>()
  for parts in answers_by_sign(word) {
    for at, part in parts {
      for second in 1..part.size {
        var letters = copy part.bytes
        letters.swap(second - 1, second)
        typed = "{parts[..at].join("")}{letters.utf8_lossy()}{parts[at + 1..].join("")}"
        slips.push(Slip { typed, touched: [at] })
      }
    }
  }

  slips
}

// The positions of the signs that a wrong answer counts against. This also checks what has to hold
// of every correction.
fn blamed(word: Word, typed: Str) -> List<Int> {
  pieces = divide(word, typed)
  expect pieces.any(piece => piece.mark?.reading != :right)

  marked = pieces.filter(piece => piece.mark is not none)
  expect_right_sounds_to_pass(word, marked)
  expect_size_mix_up_to_be_real(word, pieces, typed)
  positions(0, marked.size).filter(at => marked[at].mark?.reading != :right)
}

// A correction mustn't show "hyu" above "hyu" and call it wrong. It does so only for a large や, ゆ
// or よ that she joined to the consonant before it, as in "byo" for びよ.
fn expect_right_sounds_to_pass(word: Word, marked: [Piece]) {
  var first = 0
  for sound in reference_sounds(word) {
    own = marked[first..first + sound.glyphs.char_count()]
    letters = own.map(piece => piece.letters).join("")
    is_joined = "やゆよ".contains(sound.glyphs) and first > 0 and reference.entries.any(entry => {
      entry.glyphs.char_count() == 2
        and entry.glyphs.starts_with("{word.signs[first - 1]}")
        and entry.spellings.any(joined => (marked[first - 1].letters + letters).ends_with(joined))
    })

    if sound.spellings.has(letters) and not is_joined {
      expect own.all(piece => piece.mark?.reading == :right)
    }

    first += own.size
  }
}

// If her only fault was to take a small sign for its large form, or the reverse, then her answer is
// right for the word as she saw it.
fn expect_size_mix_up_to_be_real(word: Word, pieces: [Piece], typed: Str) {
  [at] =
    positions(0, pieces.size).filter(place => pieces[place].mark?.reading != :right) else return
  some(Mark { sign, reading: :mistaken_for(other) }) = pieces[at].mark else return
  if sign.form != :small(other) and other.form != :small(sign) { return }

  var seen = copy word.signs
  seen[at] = other
  expect answers(seen).has(typed)
}

// With `:at_most`, a touched sign may go free, as ゃ does in "saya" for きゃ.
type Blame = exactly | at_most

// Returns the wrong answers whose blame fits neither the slip that made them, nor a rival slip that
// gives the same answer.
fn misjudged(
  blame: Blame,
  slips_in: fn(Word) -> List<Slip>,
  rivals_in: fn(Word) -> List<Slip>,
) -> List<Text> {
  var found = Set<Text>()
  for word in sample_words() {
    (slips, right) = (slips_in(word), answers(word.signs))
    explanations = (slips + rivals_in(word)).group_by(slip => slip.typed)
    for typed in Set.of(slips.map(slip => slip.typed)) {
      if right.has(typed) { continue }
      signs = blamed(word, typed)
      is_fair = explanations[typed].any(slip => match blame {
        :exactly => signs == slip.touched
        :at_most => signs.all(at => slip.touched.has(at))
      })

      if not is_fair { _ = found.add(typed) }
    }
  }

  found.keys().sorted()
}

// ん is left out, since a lone n is also the start of にゃ, and "nu" for じゅう could be either.
const syllables =
  reference.entries.filter(entry => entry.glyphs != "ん").flat_map(entry => entry.spellings)

// What a stray letter can turn a sign's letters into: another sound, or another stem.
const other_readings = reference.entries
    .filter(entry => not entry.glyphs.starts_with("っ"))
    .flat_map(entry => entry.spellings)
  + ["sh", "ch"]

test "one sign that's misread or not seen is blamed alone, in any sound and any spelling" {
  set_time_limit(5m)
  found = misjudged(
    :exactly,
    word => misread_signs(word) + unseen_signs(word),
    word => replaced_signs(word, [""]),
  )

  // These slips change a second sign's letters too: she sees ちきゅう as ちゅう, はは as では, and
  // じしょ as じょ.
  expect found == ["chuu", "dewa", "jo", "jyo", "tyuu", "zyo"]
}

test "two misread signs leave the others alone" {
  set_time_limit(5m)
  found = misjudged(:at_most, misread_pairs, word => misread_signs(word) + unseen_and_misread(word))

  // Each of these is also one misread sign and one whose letters are left out, which is likelier.
  expect found
    == ["honyowomu", "howonyomu", "numyau", "numyou", "numyuu", "nunyau", "nunyou", "nunyuu"]
}

test "a combined sound that's read as two counts against its small sign, and a misread large one" {
  set_time_limit(5m)
  found = misjudged(:exactly, sounded_apart, _ => [])

  // Each of these is also nn for ん, and then the large sign alone read as い, which can't be
  // joined.
  expect found == [
    "benniyou", "denniya", "jinniya", "jitenniya", "kinniyo", "ninniya", "ninniyou", "renniyuu",
    "sanniyaku", "sunniyau", "sunniyou", "sunniyuu", "tanniyoubi", "zinniya", "zitenniya",
  ]
}

test "stopping early counts against the signs that are left, and no others" {
  found = misjudged(:exactly, unread_endings, _ => [])

  // Each of these is also right but for fewer signs that are left out, as "hann" for はんぶん lacks
  // only the ぶ.
  expect found == ["hann", "konn", "ninn", "onn", "shinn", "sinn", "su", "sunnnu", "zenn"]
}

test "the signs that she types ? for are blamed, and no others" {
  expect misjudged(:exactly, unknown_signs, _ => []) == []
}

test "one ? for a whole combined or doubled sound leaves the other sounds alone" {
  expect misjudged(:at_most, word => replaced_sounds(word, ["?"]), _ => []) == []
}

test "a combined or doubled sound that's read as any other leaves the other sounds alone" {
  set_time_limit(5m)
  found = misjudged(
    :at_most,
    word => replaced_sounds(word, syllables),
    word => misread_signs(word) + replaced_signs(word, [""]),
  )

  // A lone vowel after ん looks as if ん were left out, and "tsu" for っよ before another よ looks
  // as if っ were read as つ.
  expect found == [
    "sumiu", "sunau", "suneu", "suniu", "sunou", "sunuu", "yaduyoba", "yatsuyoba", "yatuyoba",
    "yazuyoba",
  ]
}

test "a stray letter blames no sign, unless it's inside a sound or turns one into another" {
  set_time_limit(5m)
  expect misjudged(:at_most, stray_letters, word => replaced_signs(word, other_readings)) == []
}

test "swapping two letters of a sign leaves the other signs alone" {
  set_time_limit(5m)
  expect misjudged(:at_most, swapped_letters, misread_signs) == []
}

test "whatever two sounds meet, a swap blames no other sign and records no mix-up" {
  set_time_limit(5m)
  for first in reference.entries {
    for second in reference.entries {
      word = Word.parse(first.glyphs + second.glyphs)
      for slip in swapped_letters(word) {
        for at, mark in divide(word, slip.typed).filter_map(piece => piece.mark) {
          if mark.reading is :right or (mark.reading is :garbled and slip.touched.has(at)) {
            continue
          }

          misreadings = misread_signs(word) + unseen_signs(word)
          expect misreadings.has(Slip { typed: slip.typed, touched: [at] })
        }
      }
    }
  }
}

test "however badly an answer is mangled, it shows a fault, and no right sound is blamed" {
  set_time_limit(5m)
  keys = "aiueoaiueokstnhymcjzbp'?x"
  var rng = random.new(1)
  for word in sample_words() {
    right = answers(word.signs)
    for _ in 0..5 {
      var typed = copy right[rng.below(right.size)]
      for _ in 0..8 {
        cut = rng.below(typed.size + 1)
        rest = typed[min(cut + rng.below(3), typed.size)..]
        typed = "{typed[..cut]}{Char(keys[rng.below(keys.size)])}{rest}"
        if not right.has(typed) { _ = blamed(word, typed) }
      }
    }
  }
}
