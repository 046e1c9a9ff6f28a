// Divides a wrong answer among a word's signs, to find which of them were misread.
//
// Every way of dividing it has a cost, which is higher the less likely its mistakes are, and the
// cheapest is taken. Each sign is then marked by the letters that it and its neighbors were given.
import ./kana { Kana, doubling_letters, is_vowel, starts_with_lips }
import ./lookalikes { are_alike }
import ./word { Word }

pub type Reading = right | skipped | garbled | mistaken_for(Kana)

pub data Mark { sign: Kana, reading: Reading }

// Some letters of the answer. They have no mark if they're left over, and belong to no sign.
pub data Piece { letters: Text, mark: Mark? }

// Only Latin letters can be typed, so an answer can be cut anywhere.
pub type Answer = Text where it.is_ascii()

// What she types in place of a sign that she can't read.
pub const dont_know = "?"

// What matters is their order. Skipping a sign is likelier than misreading its neighbor, so "kite"
// for きって is a skipped っ. Two misread signs are likelier than a skipped one with leftovers, or
// than one that's two letters off, so "kaki" for あい earns nothing for its last i.
const cost_of_dont_know = 5
const cost_of_overlooking = 8
const cost_of_lookalike = 9
const cost_of_skipping = 10
const cost_of_other_sound = 11
const cost_of_leftover = 14
const cost_of_leftover_in_sound = 15
const cost_of_garbling = 16
const cost_per_extra_typo = 8

// The longest spelling of a sign, with a typo in it.
const max_piece_size = 4

// The first piece of the cheapest division of what's left, and the cost of all of it.
data Step { cost: Int, end: Size, is_leftover: Bool }

// A piece that isn't marked yet.
data Cut { letters: Text, is_leftover: Bool }

// The pieces have all of the answer's letters in order, and one mark for each sign in order.
pub fn divide(word: Word, answer: Answer) -> List<Piece> {
  claim every piece in result {
    if piece.mark is some(mark) { word.signs.has(mark.sign) }
  }

  cuts = cheapest_cuts(word, answer)
  typed = cuts.filter(cut => not cut.is_leftover).map(cut => cut.letters)
  var pieces = List<Piece>(), at = 0
  for cut in cuts {
    var piece = Piece { letters: cut.letters, mark: none }
    if not cut.is_leftover {
      piece.mark = Mark { sign: word.signs[at], reading: reading_at(word, typed, at) }
      at += 1
    }

    pieces.push(piece)
  }

  pieces
}

// `typed` has each sign's letters. The search couldn't tell a neighbor's letters from leftovers, as
// in "shyaku" for ひゃく, so its own readings aren't kept.
fn reading_at(word: Word, typed: [Text], at: Size) -> Reading {
  before = typed.get(at - 1) else ""
  after = typed[at + 1..].first_where(letters => not letters.is_empty()) else ""
  (reading, _) = Place { word, at, before, after }.judge(typed[at])
  reading
}

fn cheapest_cuts(word: Word, answer: Answer) -> List<Cut> {
  steps = cheapest_steps(word, answer)
  var cuts = List<Cut>(), at = 0, start = 0
  while at < word.signs.size or start < answer.size {
    step = steps[at][start] else panic("there's a step until the signs and letters run out")
    cuts.push(Cut { letters: answer[start..step.end], is_leftover: step.is_leftover })
    if not step.is_leftover { at += 1 }
    start = step.end
  }

  cuts
}

// `result[at][start]` is the step for the signs from `at` and the letters from `start`. It's none
// only when both have run out.
fn cheapest_steps(word: Word, answer: Answer) -> List<List<Step?>> {
  var steps = List.filled(word.signs.size + 1, List<Step?>.filled(answer.size + 1, none))
  for at in reverse 0..=word.signs.size {
    for start in reverse 0..=answer.size {
      var choices = List<Step>()
      for end in reverse start..=min(start + max_piece_size, answer.size) {
        letters = answer[start..end]
        if at < word.signs.size {
          place = Place { word, at, before: answer[..start], after: answer[end..] }
          (_, own_cost) = place.judge(letters)
          cost = own_cost + (steps[at + 1][end]?.cost else 0)
          choices.push(Step { cost, end, is_leftover: false })
        }

        if end > start {
          cost = leftover_cost(letters, word.continues_sound(at)) + (steps[at][end]?.cost else 0)
          choices.push(Step { cost, end, is_leftover: true })
        }
      }

      steps[at][start] = choices.min_by(step => step.cost)
    }
  }

  steps
}

fn leftover_cost(letters: Str, splits_sound: Bool) -> Int {
  base = if splits_sound { cost_of_leftover_in_sound } else { cost_of_leftover }
  base + if is_sound(letters) { 0 } else { cost_per_extra_typo * (letters.size - 1) }
}

const all_sounds = Set.of(Kana.all.flat_map(sign => {
  glides = Kana.all.filter(glide => glide.is_glide())
  sign.spellings.map(spelling => "{spelling}") + glides.flat_map(glide => sign.combined_with(glide))
}))

fn is_sound(letters: Str) -> Bool { all_sounds.has(letters) }

const small_signs = Kana.all.filter(sign => sign.is_small())

// The signs that are worth trying for each spelling or stem. Other letters can only be a small
// sign.
const candidates = Map.of(Kana.all.flat_map(sign => sign.spellings + sign.stems), letters => {
  large = Kana.all.filter(sign => sign.spellings.has(letters) or sign.stems.has(letters))
  ("{letters}", large + small_signs)
})

// A sign of a word, with the letters that were typed on either side of its own. Which letters are
// right depends on those, as a ゃ is "ya" after "s" and "a" after "sh".
type Place { word: read Word, at: Size, before: Str, after: Str }

fn Place.judge(self, letters: Str) -> (Reading, Int) {
  if letters == dont_know { return (:skipped, cost_of_dont_know) }
  if letters.is_empty() {
    return (:skipped, if @is_easy_to_overlook() { cost_of_overlooking } else { cost_of_skipping })
  }

  shown = @word.signs[@at]
  if @fits(shown, letters) { return (:right, 0) }

  others = (candidates.get(letters) else small_signs).filter(other => @fits(other, letters))
  if others.first_where(other => are_alike(shown, other)) is some(lookalike) {
    return (:mistaken_for(lookalike), cost_of_lookalike)
  }

  // A lone consonant or vowel fits a small sign by chance, so that's no evidence for a large one.
  if others.first_where(other => other.is_small() == shown.is_small()) is some(other) {
    return (:mistaken_for(other), cost_of_other_sound)
  }

  // A stem doesn't get a whole combined sound, or "shaa" for しゃ would count against し.
  if not shown.is_small() and not @is_stem() and is_sound(letters) {
    return (:garbled, cost_of_other_sound)
  }

  typos = @expected(shown).map(spelling => edit_distance(spelling, letters)).min()
    else panic("every sign has a spelling")
  (:garbled, cost_of_garbling + cost_per_extra_typo * max(typos - 1, 0))
}

// "mitu" for みっつ lacks its っ, and isn't つ read as う. "?u" and "sau" for しゅう lack the ゅ,
// since a ? or a vowel can end a sound, and not the う.
fn Place.is_easy_to_overlook(self) -> Bool {
  shown = @word.signs[@at]
  shown is :small_tsu
    or (@word.continues_sound(@at) and @before.ends_with(dont_know))
    or (shown.is_glide() and @before.bytes.last() is some(last) and is_vowel(last))
}

fn Place.is_stem(self) -> Bool { @word.signs.get(@at + 1) is some(next) and next.is_glide() }

// Whether these letters would be right if `sign` stood in this place.
fn Place.fits(self, sign: Kana, letters: Str) -> Bool {
  if sign is :small_tsu { return @fits_doubling(letters) }
  if sign.is_glide() { return @fits_glide(sign, letters) }

  shown = @word.signs[@at]
  if shown.takes_glide() and sign.stems.has(letters) and @is_next_joined(letters) { return true }
  if sign == shown {
    // If she misreads the next sign, as in "mimma" for みんな, that's no fault of ん.
    if sign is :n and letters == "m" and starts_with_lips(@after) { return true }
    return @word.spellings_at(@at).has(letters) and not @is_joined(letters)
  }

  sign.spellings.has(letters)
}

// A glide isn't joined if the sign before it was sounded in full, as in "kiya" for きゃ. After a
// slip in the stem, as in "dha" for しゃ, it's right if it would suit the word's own stem.
fn Place.fits_glide(self, glide: Kana, letters: Str) -> Bool {
  suits_typed = glide.endings_after(@before).has(letters)
  if not @word.signs[@at].is_glide() { return suits_typed }

  lead = @word.signs[@at - 1]
  if lead.spellings.any(spelling => @before.ends_with(spelling)) { return false }
  has_stem = lead.stems.any(stem => @before.ends_with(stem))
  suits_typed or lead.stems.any(stem => {
    (@before.ends_with(stem) or not has_stem) and glide.endings_after(stem).has(letters)
  })
}

// っ is right if she doubles whatever consonant she reads next. It's also right if she types the
// word's own consonant for it, and then slips on the next sign.
fn Place.fits_doubling(self, letters: Str) -> Bool {
  if doubling_letters(@after).has(letters) { return true }
  if @word.signs[@at] is not :small_tsu { return false }

  next = @word.signs[@at + 1]
  letters.size == 1
    and next.spellings.any(spelling => spelling.starts_with(letters))
    and not (next.spellings + next.stems).any(spelling => @after.starts_with(spelling))
}

// Whether the next sign is small, or is a large one that she joins to this stem as if it were.
fn Place.is_next_joined(self, stem: Str) -> Bool {
  next = @word.signs.get(@at + 1) else return false
  next.is_glide()
    or (next.glide() is some(glide)
      and glide.endings_after(stem).any(end => @after.starts_with(end)))
}

// Whether this is a large や, ゆ or よ that she joined to the sign before it, as in "byo" for びよ.
fn Place.is_joined(self, letters: Str) -> Bool {
  glide = @word.signs[@at].glide() else return false
  previous = @word.signs.get(@at - 1) else return false
  previous.stems.any(stem => @before.ends_with(stem) and glide.endings_after(stem).has(letters))
}

// What she was probably trying to type, if her letters are a typo.
fn Place.expected(self, sign: Kana) -> List<Text> {
  if sign is :small_tsu { return doubling_letters(@word.signs[@at + 1].spellings[0]) }
  if sign.is_glide() { return sign.endings_after(@before) }
  @word.spellings_at(@at) + if @is_stem() { sign.stems.map(stem => "{stem}") } else { [] }
}

// How many letters have to be added, removed or replaced to turn one text into the other.
fn edit_distance(from: [u8], to: [u8]) -> Int {
  if from.is_empty() or to.is_empty() { return from.size + to.size }
  if from[0] == to[0] { return edit_distance(from[1..], to[1..]) }
  added_or_removed = min(edit_distance(from, to[1..]), edit_distance(from[1..], to))
  1 + min(added_or_removed, edit_distance(from[1..], to[1..]))
}
