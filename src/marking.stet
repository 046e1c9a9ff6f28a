// Divides a wrong answer among a word's signs, to find which of them were misread.
//
// Every way of dividing it has a cost, which is higher the less likely its mistakes are, and the
// cheapest is taken, unless two swapped letters explain the answer better. Each sign is then marked
// by the letters that it and its neighbors were given.
import ./answer { Answer, dont_know, is_right, typed_after }
import ./kana { Kana, doubling_letters, is_vowel, starts_with_lips }
import ./lookalikes { are_alike }
import ./marking/rules {
  is_fair, is_read_rightly, is_sounded_apart, is_spelled_rightly, marks_in, typed_in,
}
import ./marks { Mark, Piece, Reading }
import ./swaps { find_swap, swapped }
import ./word { Word, glyphs }

// What matters is their order. Skipping a sign is likelier than misreading its neighbor, so "kite"
// for きって is a skipped っ. Two misread signs are likelier than a skipped one with leftovers, or
// than one that's two letters off, so "kaki" for あい earns nothing for its last i.
const cost_of_dont_know = 5
const cost_of_overlooking = 8
const cost_of_lookalike = 9
const cost_of_skipping = 10
const cost_of_other_sound = 11
const cost_of_leftover = 14
const cost_of_leftover_in_sound = 15
const cost_of_garbling = 16
const cost_per_extra_typo = 8

// The longest spelling of a sign, with a typo in it.
const max_piece_size = 4

// The first piece of the cheapest division of what's left, and the cost of all of it.
data Step { cost: Int, end: Size, is_leftover: Bool }

// A piece that isn't marked yet.
data Cut { letters: Text, is_leftover: Bool }

pub fn divide(word: Word, answer: Answer) -> List<Piece> {
  claim terminates

  // No letter is lost, added or moved, and each sign gets one mark, in order.
  claim result.flat_map(piece => piece.letters.bytes) == answer.bytes
  claim marks_in(result).map(mark => mark.sign) == word.signs

  // Wherever the answer is cut, a sign is marked right exactly when its letters spell it.
  claim every at, mark in marks_in(result) {
    (mark.reading is :right) == is_read_rightly(word, typed_in(result), at)
  }

  // No neighbor can bring blame on a sign that's spelled in full, unless it's や, ゆ or よ, or earn
  // a sign credit for letters that aren't its own.
  claim every at, mark in marks_in(result) {
    typed_in(result).get(at) is some(letters) and is_fair(mark, letters)
  }

  cuts = likeliest_cuts(word, answer)
  marks = mark_signs(word, letters_by_sign(cuts))
  var pieces = List<Piece>(), at = 0
  for done, cut in cuts {
    invariant at == cuts[..done].count(earlier => not earlier.is_leftover) and at <= word.signs.size
    invariant typed_in(pieces)
      == cuts[..done].filter(earlier => not earlier.is_leftover).map(earlier => earlier.letters)
    invariant marks_in(pieces) == marks[..at]
    invariant pieces.flat_map(piece => piece.letters.bytes)
      == cuts[..done].flat_map(earlier => earlier.letters.bytes)

    var piece = Piece { letters: cut.letters, mark: none }
    if not cut.is_leftover {
      piece.mark = marks[at]
      at += 1
    }

    pieces.push(piece)
  }

  pieces
}

fn letters_by_sign(cuts: [Cut]) -> List<Text> {
  cuts.filter(cut => not cut.is_leftover).map(cut => cut.letters)
}

// `typed` has each sign's letters. The search couldn't tell a neighbor's letters from leftovers, as
// in "shyaku" for ひゃく, so its own readings aren't kept.
fn mark_signs(word: Word, typed: [Text]) -> List<Mark> {
  require typed.size == word.signs.size
  claim result.map(mark => mark.sign) == word.signs
  claim every at, mark in result { (mark.reading is :right) == is_read_rightly(word, typed, at) }

  var marks = List<Mark>()
  for at, sign in word.signs {
    before = typed_before(word, typed, at)
    after = typed_after(typed, at)
    var (reading, _) = Place { word, at, before, after }.judge(typed[at])
    if reading is :right and read_as_large(word, typed, at) is some(large) {
      reading = :mistaken_for(large)
    }

    marks.push(Mark { sign, reading })
  }

  marks
}

// The large sign that she took a glide for, as in "shiyu" for じゅ. The search can't use this,
// since it doesn't know whose letters come before: in "chiyuu" for ちきゅう, she has only left out
// き.
fn read_as_large(word: Word, typed: [Text], at: Size) -> Kana? {
  claim (result is not none) == is_sounded_apart(word, typed, at)

  if not word.signs[at].is_glide() { return none }
  if not Kana.all.any(lead => lead.takes_glide() and lead.spellings.has(typed[at - 1])) {
    return none
  }

  match typed[at] {
    "ya" => :ya
    "yu" => :yu
    "yo" => :yo
    else => none
  }
}

// Swapped letters are no guide to the next sign: "ih" for ひ doesn't end in a stem that よ could
// join.
fn typed_before(word: Word, typed: [Text], at: Size) -> Str {
  previous = word.signs.get(at - 1) else return ""
  letters = typed[at - 1]
  is_backward = letters.size == 2
    and (previous.spellings + previous.stems).any(own => own.bytes == swapped(letters, 0))
  if is_backward { "" } else { letters }
}

// The cuts have every letter in order, and each sign has one of them.
spec fn is_division(cuts: [Cut], word: Word, answer: Answer) -> Bool {
  cuts.flat_map(cut => cut.letters.bytes) == answer.bytes
    and cuts.count(cut => not cut.is_leftover) == word.signs.size
}

// The search judges each sign by the letters beside it, so a swap can mislead it: "ihyo" for ひよ
// ends like ひょ. No cost for a swap would mend that, and still leave "ahsi" for あし an extra h.
fn likeliest_cuts(word: Word, answer: Answer) -> List<Cut> {
  claim is_division(result, word, answer)

  cheapest = cut_like(word, answer, answer)
  around_swap = cut_around_swap(word, answer) else return cheapest
  marks = mark_signs(word, letters_by_sign(cheapest))
  is_blameless = marks.all(mark => mark.reading is :right)
  if is_blameless or is_one_misreading(marks, answer) { cheapest } else { around_swap }
}

// Whether she mistook or missed just one sign, and her answer is right for the word that she saw.
fn is_one_misreading(marks: [Mark], answer: Answer) -> Bool {
  if marks.count(mark => mark.reading is not :right) != 1 { return false }

  var signs = List<Kana>()
  for mark in marks {
    match mark.reading {
      :right => signs.push(mark.sign)
      :mistaken_for(other) => signs.push(other)
      :skipped => {}
      :garbled => return false
    }
  }

  seen = Word.parse(glyphs(signs)) catch _ { return false }
  is_right(seen.sounds(), answer)
}

// Returns none unless the answer is right but for two swapped letters of one sign.
fn cut_around_swap(word: Word, answer: Answer) -> List<Cut>? {
  claim if result is some(found) { is_division(found, word, answer) }

  swap_at = try find_swap(word.sounds(), answer)
  cuts = cut_like(word, answer, swapped(answer, swap_at).utf8_lossy())
  var end = 0
  for at, cut in cuts {
    end += cut.letters.size
    if end == swap_at + 1 { return none }  // The two letters belong to different signs.
    if end != swap_at + 2 { continue }

    // "tus" for つ is also tu and an extra letter, which counts against no sign.
    (own, extra) = (cut.letters[..cut.letters.size - 1], cut.letters[cut.letters.size - 1..])
    if word.signs[at].spellings.has(own) {
      halves = [Cut { ..cut, letters: own }, Cut { letters: extra, is_leftover: true }]
      return cuts[..at] + halves + cuts[at + 1..]
    }
  }

  cuts
}

// Cuts the answer at the places where it's cheapest to cut `model`.
fn cut_like(word: Word, answer: Answer, model: Answer) -> List<Cut> {
  require model.size == answer.size
  claim is_division(result, word, answer)

  steps = cheapest_steps(word, model)
  var cuts = List<Cut>(), at = 0, start = 0
  while at < word.signs.size or start < answer.size {
    invariant 0 <= at <= word.signs.size and 0 <= start <= answer.size
    invariant cuts.flat_map(cut => cut.letters.bytes) == answer.bytes[..start]
    invariant cuts.count(cut => not cut.is_leftover) == at
    decreases word.signs.size - at + answer.size - start

    step = steps[at][start] else panic("there's a step until the signs and letters run out")
    cuts.push(Cut { letters: answer[start..step.end], is_leftover: step.is_leftover })
    if not step.is_leftover { at += 1 }
    start = step.end
  }

  cuts
}

// A step uses up a sign or some letters, and no more than there are.
spec fn moves_on(step: Step?, word: Word, answer: Answer, at: Int, start: Int) -> Bool {
  taken = step else return true
  start <= taken.end <= answer.size
    and if taken.is_leftover { taken.end > start } else { at < word.signs.size }
}

// `result[at][start]` is the step for the signs from `at` and the letters from `start`. It's none
// only when both have run out.
fn cheapest_steps(word: Word, answer: Answer) -> List<List<Step?>> {
  claim every at, row in result {
    every start, step in row { moves_on(step, word, answer, at, start) }
  }

  var steps = List.filled(word.signs.size + 1, List<Step?>.filled(answer.size + 1, none))
  for at in reverse 0..=word.signs.size {
    for start in reverse 0..=answer.size {
      steps[at][start] = cheapest_step(word, answer, steps, at, start)
    }
  }

  steps
}

// `steps` already has the steps for every later sign and letter.
fn cheapest_step(word: Word, answer: Answer, steps: [List<Step?>], at: Size, start: Size) -> Step? {
  claim moves_on(result, word, answer, at, start)

  var choices = List<Step>()
  for end in reverse start..=min(start + max_piece_size, answer.size) {
    letters = answer[start..end]
    if at < word.signs.size {
      place = Place { word, at, before: answer[..start], after: answer[end..] }
      (_, own_cost) = place.judge(letters)
      cost = own_cost + (steps[at + 1][end]?.cost else 0)
      choices.push(Step { cost, end, is_leftover: false })
    }

    if end > start {
      cost = leftover_cost(letters, word.continues_sound(at)) + (steps[at][end]?.cost else 0)
      choices.push(Step { cost, end, is_leftover: true })
    }
  }

  choices.min_by(step => step.cost)
}

fn leftover_cost(letters: Str, splits_sound: Bool) -> Int {
  base = if splits_sound { cost_of_leftover_in_sound } else { cost_of_leftover }
  base + if is_sound(letters) { 0 } else { cost_per_extra_typo * (letters.size - 1) }
}

const all_sounds = Set.of(Kana.all.flat_map(sign => {
  glides = Kana.all.filter(glide => glide.is_glide())
  sign.spellings.map(spelling => "{spelling}") + glides.flat_map(glide => sign.combined_with(glide))
}))

fn is_sound(letters: Str) -> Bool { all_sounds.has(letters) }

const small_signs = Kana.all.filter(sign => sign.is_small())

// The signs that are worth trying for each spelling or stem. Other letters can only be a small
// sign.
const candidates = Map.of(Kana.all.flat_map(sign => sign.spellings + sign.stems), letters => {
  large = Kana.all.filter(sign => sign.spellings.has(letters) or sign.stems.has(letters))
  ("{letters}", large + small_signs)
})

// A sign of a word, with the letters that were typed on either side of its own. Which letters are
// right depends on those, as a ゃ is "ya" after "s" and "a" after "sh".
type Place { word: read Word, at: Size, before: Str, after: Str }

fn Place.judge(self, letters: Str) -> (Reading, Int) {
  claim (result.0 is :right) == is_spelled_rightly(@word, @at, @before, letters, @after)

  if letters == dont_know { return (:skipped, cost_of_dont_know) }
  if letters.is_empty() {
    return (:skipped, if @is_easy_to_overlook() { cost_of_overlooking } else { cost_of_skipping })
  }

  shown = @word.signs[@at]
  if @fits(shown, letters) { return (:right, 0) }

  others = (candidates.get(letters) else small_signs).filter(other => @fits(other, letters))
  if others.first_where(other => are_alike(shown, other)) is some(lookalike) {
    return (:mistaken_for(lookalike), cost_of_lookalike)
  }

  // A lone consonant or vowel fits a small sign by chance, so that's no evidence for a large one.
  if others.first_where(other => other.is_small() == shown.is_small()) is some(other) {
    return (:mistaken_for(other), cost_of_other_sound)
  }

  // A stem doesn't get a whole combined sound, or "shaa" for しゃ would count against し.
  if not shown.is_small() and not @is_stem() and is_sound(letters) {
    return (:garbled, cost_of_other_sound)
  }

  typos = @expected(shown).map(spelling => edit_distance(spelling, letters)).min()
    else panic("every sign has a spelling")
  (:garbled, cost_of_garbling + cost_per_extra_typo * max(typos - 1, 0))
}

// "mitu" for みっつ lacks its っ, and isn't つ read as う. "?u" and "sau" for しゅう lack the ゅ,
// since a ? or a vowel can end a sound, and not the う. "ni" for にほんご stops early, which
// is one slip, so only the last of the signs that it leaves out costs as much as a skip.
fn Place.is_easy_to_overlook(self) -> Bool {
  shown = @word.signs[@at]
  shown is :small_tsu
    or (@word.continues_sound(@at) and @before.ends_with(dont_know))
    or (shown.is_glide() and @before.bytes.last() is some(last) and is_vowel(last))
    or (@after.is_empty() and @at < @word.signs.size - 1)
}

fn Place.is_stem(self) -> Bool { @word.signs.get(@at + 1) is some(next) and next.is_glide() }

// Whether these letters would be right if `sign` stood in this place.
fn Place.fits(self, sign: Kana, letters: Str) -> Bool {
  if sign is :small_tsu { return @fits_doubling(letters) }
  if sign.is_glide() { return @fits_glide(sign, letters) }

  shown = @word.signs[@at]
  if shown.takes_glide() and sign.stems.has(letters) and @is_next_joined(letters) { return true }
  if sign == shown {
    if sign is :n and letters == "m" and @is_next_read_with_lips() { return true }
    return @word.spellings_at(@at).has(letters) and not @is_joined(letters)
  }

  sign.spellings.has(letters) and not @ends_stem()
}

// Whether this is a glide that she joined to its stem, as in "shya", and so didn't take for large.
fn Place.ends_stem(self) -> Bool {
  @word.signs[@at].is_glide() and @word.signs[@at - 1].stems.any(stem => @before.ends_with(stem))
}

// A glide isn't joined if the sign before it was sounded in full, as in "kiya" for きゃ. After a
// slip in the stem, as in "dha" for しゃ, it's right if it would suit the word's own stem.
fn Place.fits_glide(self, glide: Kana, letters: Str) -> Bool {
  suits_typed = glide.endings_after(@before).has(letters)
  if not @word.signs[@at].is_glide() { return suits_typed }

  lead = @word.signs[@at - 1]
  if lead.spellings.any(spelling => @before.ends_with(spelling)) { return false }
  suits_typed or lead.stems.any(stem => {
    (@before.ends_with(stem) or not @ends_stem()) and glide.endings_after(stem).has(letters)
  })
}

// っ is right if she doubles whatever consonant she reads next. It's also right if she types the
// word's own consonant for it, and then slips on the next sign.
fn Place.fits_doubling(self, letters: Str) -> Bool {
  if doubling_letters(@after).has(letters) { return true }
  if @word.signs[@at] is not :small_tsu { return false }

  next = @word.signs[@at + 1]
  letters.size == 1
    and next.spellings.any(spelling => spelling.starts_with(letters))
    and not (next.spellings + next.stems).any(spelling => @after.starts_with(spelling))
}

// If she misreads the next sign, as in "mimma" for みんな, that's no fault of ん. But m isn't
// listed before a doubled consonant or another ん, so it can't be right there.
fn Place.is_next_read_with_lips(self) -> Bool {
  starts_with_lips(@after) and @after.get(1) is not some('b' | 'p' | 'm')
}

// Whether the next sign is small, or is a large one that she joins to this stem as if it were.
fn Place.is_next_joined(self, stem: Str) -> Bool {
  next = @word.signs.get(@at + 1) else return false
  next.is_glide()
    or (next.glide() is some(glide)
      and glide.endings_after(stem).any(end => @after.starts_with(end)))
}

// Whether this is a large や, ゆ or よ that she joined to the sign before it, as in "byo" for びよ.
fn Place.is_joined(self, letters: Str) -> Bool {
  glide = @word.signs[@at].glide() else return false
  previous = @word.signs.get(@at - 1) else return false
  previous.stems.any(stem => @before.ends_with(stem) and glide.endings_after(stem).has(letters))
}

// What she was probably trying to type, if her letters are a typo.
fn Place.expected(self, sign: Kana) -> List<Text> {
  if sign is :small_tsu { return doubling_letters(@word.signs[@at + 1].spellings[0]) }
  if sign.is_glide() { return sign.endings_after(@before) }
  @word.spellings_at(@at) + if @is_stem() { sign.stems.map(stem => "{stem}") } else { [] }
}

// How many typos turn one text into the other. Each adds, removes or replaces a letter, or swaps
// two neighbors.
fn edit_distance(from: [u8], to: [u8]) -> Int {
  if from.is_empty() or to.is_empty() { return from.size + to.size }
  if from[0] == to[0] { return edit_distance(from[1..], to[1..]) }
  added_or_removed = min(edit_distance(from, to[1..]), edit_distance(from[1..], to))
  is_swap = from.get(1) == to[0] and to.get(1) == from[0]
  changed = if is_swap { 2 } else { 1 }
  1 + min(added_or_removed, edit_distance(from[changed..], to[changed..]))
}
