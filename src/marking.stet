// Divides a wrong answer among a word's signs, to find which of them were misread.
//
// Every way of dividing it has a cost, which is higher the less likely its mistakes are, and the
// cheapest is taken.
import ./kana { Kana, doubling_letters }
import ./lookalikes { are_alike }
import ./word { Word }

pub type Reading = right | skipped | garbled | mistaken_for(Kana)

pub data Mark { sign: Kana, reading: Reading }

// Some letters of the answer. They have no mark if they're left over, and belong to no sign.
pub data Piece { letters: Text, mark: Mark? }

// Only Latin letters can be typed, so an answer can be cut anywhere.
pub type Answer = Text where it.is_ascii()

// What she types in place of a sign that she can't read.
pub const dont_know = "?"

// What matters is their order. Skipping a sign is likelier than misreading its neighbor, so "kite"
// for きって is a skipped っ. Two misread signs are likelier than a skipped one with leftovers, or
// than one that's two letters off, so "kaki" for あい earns nothing for its last i.
const cost_of_dont_know = 5
const cost_of_lookalike = 9
const cost_of_skipping = 10
const cost_of_other_sound = 11
const cost_of_leftover = 14
const cost_of_garbling = 16
const cost_per_extra_typo = 8

// The longest spelling of a sign, with a typo in it.
const max_piece_size = 4

// The first piece of the cheapest division of what's left, and the cost of all of it.
data Step { cost: Int, end: Size, reading: Reading? }

// The pieces have all of the answer's letters in order, and one mark for each sign in order.
pub fn divide(word: Word, answer: Answer) -> List<Piece> {
  claim every piece in result {
    if piece.mark is some(mark) { word.signs.has(mark.sign) }
  }

  steps = cheapest_steps(word, answer)
  var pieces = List<Piece>(), at = 0, start = 0
  while steps[at][start] is some(step) {
    mark = step.reading.map(reading => Mark { sign: word.signs[at], reading })
    pieces.push(Piece { letters: answer[start..step.end], mark })
    if mark is not none { at += 1 }
    start = step.end
  }

  pieces
}

// `result[at][start]` is the step for the signs from `at` and the letters from `start`. It's none
// only when both have run out.
fn cheapest_steps(word: Word, answer: Answer) -> List<List<Step?>> {
  var steps = List.filled(word.signs.size + 1, List<Step?>.filled(answer.size + 1, none))
  for at in reverse 0..=word.signs.size {
    for start in reverse 0..=answer.size {
      var choices = List<Step>()
      for end in reverse start..=min(start + max_piece_size, answer.size) {
        letters = answer[start..end]
        if at < word.signs.size {
          place = Place { word, at, before: answer[..start], after: answer[end..] }
          (reading, cost) = place.judge(letters)
          choices.push(Step { cost: cost + (steps[at + 1][end]?.cost else 0), end, reading })
        }

        if end > start {
          cost = leftover_cost(letters) + (steps[at][end]?.cost else 0)
          choices.push(Step { cost, end, reading: none })
        }
      }

      steps[at][start] = choices.min_by(step => step.cost)
    }
  }

  steps
}

fn leftover_cost(letters: Str) -> Int {
  cost_of_leftover + if is_sound(letters) { 0 } else { cost_per_extra_typo * (letters.size - 1) }
}

const all_sounds = Set.of(Kana.all.flat_map(sign => {
  glides = Kana.all.filter(glide => glide.is_glide())
  sign.spellings.map(spelling => "{spelling}") + glides.flat_map(glide => sign.combined_with(glide))
}))

fn is_sound(letters: Str) -> Bool { all_sounds.has(letters) }

// A sign of a word, with the letters that were typed on either side of its own. Which letters are
// right depends on those, as a ゃ is "ya" after "s" and "a" after "sh".
type Place { word: read Word, at: Size, before: Str, after: Str }

fn Place.judge(self, letters: Str) -> (Reading, Int) {
  if letters == dont_know { return (:skipped, cost_of_dont_know) }
  if letters.is_empty() { return (:skipped, cost_of_skipping) }

  shown = @word.signs[@at]
  if @fits(shown, letters) { return (:right, 0) }

  others = Kana.all.filter(other => @fits(other, letters))
  if others.first_where(other => are_alike(shown, other)) is some(lookalike) {
    return (:mistaken_for(lookalike), cost_of_lookalike)
  }

  // A lone consonant or vowel fits a small sign by chance, so that's no evidence for a large one.
  if others.first_where(other => other.is_small() == shown.is_small()) is some(other) {
    return (:mistaken_for(other), cost_of_other_sound)
  }

  if not shown.is_small() and is_sound(letters) { return (:garbled, cost_of_other_sound) }
  typos = @expected(shown).map(spelling => edit_distance(spelling, letters)).min()
    else panic("every sign has a spelling")
  (:garbled, cost_of_garbling + cost_per_extra_typo * max(typos - 1, 0))
}

// Whether these letters would be right if `sign` stood in this place.
fn Place.fits(self, sign: Kana, letters: Str) -> Bool {
  if sign is :small_tsu { return @fits_doubling(letters) }
  if sign.is_glide() { return @fits_glide(sign, letters) }

  shown = @word.signs[@at]
  if shown.takes_glide() and sign.stems.has(letters) and @is_next_joined(letters) { return true }
  if sign == shown {
    return @word.spellings_at(@at).has(letters) and not @is_joined(letters)
  }

  sign.spellings.has(letters)
}

// A glide isn't joined if the sign before it was sounded in full, as in "kiya" for きゃ. After a
// slip in the stem, as in "dha" for しゃ, it's right if it would suit the word's own stem.
fn Place.fits_glide(self, glide: Kana, letters: Str) -> Bool {
  suits_typed = glide.endings_after(@before).has(letters)
  if not @word.signs[@at].is_glide() { return suits_typed }

  lead = @word.signs[@at - 1]
  if lead.spellings.any(spelling => @before.ends_with(spelling)) { return false }
  if lead.stems.any(stem => @before.ends_with(stem)) { return suits_typed }
  suits_typed or lead.stems.any(stem => glide.endings_after(stem).has(letters))
}

// っ is right if she doubles whatever consonant she reads next. It's also right if she types the
// word's own consonant for it, and then slips on the next sign.
fn Place.fits_doubling(self, letters: Str) -> Bool {
  if doubling_letters(@after).has(letters) { return true }
  if @word.signs[@at] is not :small_tsu { return false }

  consonants = @word.signs[@at + 1].spellings.map(spelling => spelling[..1])
  consonants.has(letters) and not consonants.any(consonant => @after.starts_with(consonant))
}

// Whether the next sign is small, or is a large one that she joins to this stem as if it were.
fn Place.is_next_joined(self, stem: Str) -> Bool {
  next = @word.signs.get(@at + 1) else return false
  next.is_glide()
    or (next.glide() is some(glide)
      and glide.endings_after(stem).any(end => @after.starts_with(end)))
}

// Whether this is a large や, ゆ or よ that she joined to the sign before it, as in "byo" for びよ.
fn Place.is_joined(self, letters: Str) -> Bool {
  glide = @word.signs[@at].glide() else return false
  previous = @word.signs.get(@at - 1) else return false
  previous.stems.any(stem => @before.ends_with(stem) and glide.endings_after(stem).has(letters))
}

// What she was probably trying to type, if her letters are a typo.
fn Place.expected(self, sign: Kana) -> List<Text> {
  if sign is :small_tsu { return doubling_letters(@word.signs[@at + 1].spellings[0]) }
  if sign.is_glide() { return sign.endings_after(@before) }
  is_stem = @word.signs.get(@at + 1) is some(next) and next.is_glide()
  @word.spellings_at(@at) + if is_stem { sign.stems.map(stem => "{stem}") } else { [] }
}

// How many letters have to be added, removed or replaced to turn one text into the other.
fn edit_distance(from: [u8], to: [u8]) -> Int {
  if from.is_empty() or to.is_empty() { return from.size + to.size }
  if from[0] == to[0] { return edit_distance(from[1..], to[1..]) }
  added_or_removed = min(edit_distance(from, to[1..]), edit_distance(from[1..], to))
  1 + min(added_or_removed, edit_distance(from[1..], to[1..]))
}
