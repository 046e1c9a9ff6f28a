// When a sign's mark is right, as the claims state it. This is never run. It checks the code beside
// it, so keep the two apart, however alike they look.
import ../answer { typed_after }
import ../kana { Kana, doubling_letters, starts_with_lips }
import ../marks { Mark, Piece }
import ../word { Word }

pub spec fn marks_in(pieces: [Piece]) -> [Mark] { pieces.filter_map(piece => piece.mark) }

// The letters that each sign was given.
pub spec fn typed_in(pieces: [Piece]) -> [Text] {
  pieces.filter(piece => piece.mark is not none).map(piece => piece.letters)
}

// Whether a sign's letters are a spelling of it, given the letters that its neighbors have.
pub spec fn is_spelled_rightly(
  word: Word,
  at: Size,
  before: Str,
  letters: Str,
  after: Str,
) -> Bool {
  sign = word.signs.get(at) else return false
  (previous, next) = (word.signs.get(at - 1), word.signs.get(at + 1))
  if letters == "" or letters == "?" { return false }

  // っ doubles what she typed next, or else it's the consonant of a next sign that she got wrong.
  if sign is :small_tsu and next is some(doubled) {
    return doubling_letters(after).has(letters)
      or (letters.size == 1
        and (any spelling in doubled.spellings { spelling.starts_with(letters) })
        and not any start in doubled.spellings + doubled.stems { after.starts_with(start) })
  }

  // A glide ends the stem that she typed, or any stem of the right sign if she typed none of those.
  if sign.is_glide() and previous is some(lead) {
    if any spelling in lead.spellings { before.ends_with(spelling) } { return false }
    return sign.endings_after(before).has(letters) or any stem in lead.stems {
      sign.endings_after(stem).has(letters)
        and (before.ends_with(stem) or every other in lead.stems { not before.ends_with(other) })
    }
  }

  // A stem is enough before a glide, or before a large や, ゆ or よ that she took for one.
  if sign.stems.has(letters) and next is some(ending) {
    if ending.is_glide() { return true }
    if ending.glide() is some(glide)
        and any end in glide.endings_after(letters) { after.starts_with(end) } {
      return true
    }
  }

  // The blame for that goes to the large sign.
  if sign.glide() is some(glide) and previous is some(lead) {
    if any stem in lead.stems {
      before.ends_with(stem) and glide.endings_after(stem).has(letters)
    } {
      return false
    }
  }

  suits_m = starts_with_lips(after) and after.get(1) is not some('b' | 'p' | 'm')
  word.can_spell(at, letters.bytes) or (sign is :n and letters == "m" and suits_m)
}

// The sign's two letters are swapped, as in "hs" for the し of しゃ, so the last isn't a stem.
spec fn is_typed_backward(word: Word, typed: [Text], at: Int) -> Bool {
  sign = word.signs.get(at) else return false
  letters = typed.get(at) else return false
  letters.size == 2 and any own in sign.spellings + sign.stems {
    own.size == 2 and own[0] == letters[1] and own[1] == letters[0]
  }
}

// The sign is a glide, and she typed ya, yu or yo for it after the whole sound of any sign that
// takes one.
pub spec fn is_sounded_apart(word: Word, at: Size, previous_letters: Str?, letters: Str) -> Bool {
  word.signs.get(at) is some(sign)
    and sign.is_glide()
    and (letters == "ya" or letters == "yu" or letters == "yo")
    and previous_letters is some(before)
    and any lead: Kana { lead.takes_glide() and lead.spellings.has(before) }
}

// `typed` has each sign's letters. A small sign earns nothing if she sounded it apart from a sign
// that it could have joined.
pub spec fn is_read_rightly(word: Word, typed: [Text], at: Int) -> Bool {
  if not 0 <= at < min(typed.size, word.signs.size) { return false }
  after = typed_after(typed, at)
  before = if is_typed_backward(word, typed, at - 1) { "" } else { typed.get(at - 1) else "" }
  is_spelled_rightly(word, at, before, typed[at], after)
    and not is_sounded_apart(word, at, typed.get(at - 1), typed[at])
}

pub spec fn is_fair(mark: Mark, letters: Str) -> Bool {
  (sign, is_credited) = (mark.sign, mark.reading is :right)
  if letters == "" or letters == "?" { return not is_credited }
  if sign.is_small() { return true }
  if sign.spellings.has(letters) { return is_credited or sign is :ya | :yu | :yo }
  not is_credited
    or sign.stems.has(letters)
    or (sign is :n and letters == "m")
    or (sign is :ha and letters == "wa")
}
