// Judges one sign of a word by the letters that it's given.
import ../answer { dont_know }
import ../kana { Kana, doubling_letters, starts_with_lips }
import ../lookalikes { are_alike }
import ../marks { Reading }
import ../word { Word }
import ./rules { is_sounded_apart, is_spelled_rightly }

const small_signs = Kana.all.filter(sign => sign.is_small())

// The signs that are worth trying for each spelling or stem. Other letters can only be a small
// sign.
const candidates = Map.of(Kana.all.flat_map(sign => sign.spellings + sign.stems), letters => {
  large = Kana.all.filter(sign => sign.spellings.has(letters) or sign.stems.has(letters))
  ("{letters}", large + small_signs)
})

// A sign of a word, with the letters that were typed on either side of its own. Which letters are
// right depends on those, as a ゃ is "ya" after "s" and "a" after "sh".
pub data Place {
  word: read Word,
  at: Size,
  before: Str,
  after: Str,
  // The previous sign's own letters. The search doesn't know them yet, and passes none.
  previous_letters: Str?,
}

pub fn Place.judge(self, letters: Str) -> Reading {
  claim (result is :right)
    == (is_spelled_rightly(@word, @at, @before, letters, @after)
      and not is_sounded_apart(@word, @at, @previous_letters, letters))

  if letters == dont_know or letters.is_empty() { return :skipped }

  shown = @word.signs[@at]
  if @fits(shown, letters) {
    return if @read_as_large(letters) is some(large) { :mistaken_for(large) } else { :right }
  }

  others = (candidates.get(letters) else small_signs).filter(other => @fits(other, letters))
  if others.first_where(other => are_alike(shown, other)) is some(lookalike) {
    return :mistaken_for(lookalike)
  }

  // A lone consonant or vowel fits a small sign by chance, so that's no evidence for a large one.
  if others.first_where(other => other.is_small() == shown.is_small()) is some(other) {
    return :mistaken_for(other)
  }

  :garbled
}

// The large sign that she took a glide for, as in "shiyu" for じゅ. That depends on whose letters
// come before: in "chiyuu" for ちきゅう, she has only left out き.
fn Place.read_as_large(self, letters: Str) -> Kana? {
  claim (result is not none) == is_sounded_apart(@word, @at, @previous_letters, letters)

  previous = try @previous_letters
  if not @word.signs[@at].is_glide() { return none }
  if not Kana.all.any(lead => lead.takes_glide() and lead.spellings.has(previous)) { return none }

  match letters {
    "ya" => :ya
    "yu" => :yu
    "yo" => :yo
    else => none
  }
}

// Whether these letters would be right if `sign` stood in this place.
fn Place.fits(self, sign: Kana, letters: Str) -> Bool {
  if sign is :small_tsu { return @fits_doubling(letters) }
  if sign.is_glide() { return @fits_glide(sign, letters) }

  shown = @word.signs[@at]
  if shown.takes_glide() and sign.stems.has(letters) and @is_next_joined(letters) { return true }
  if sign == shown {
    if sign is :n and letters == "m" and @is_next_read_with_lips() { return true }
    return @word.spellings_at(@at).has(letters) and not @is_joined(letters)
  }

  sign.spellings.has(letters) and not @ends_stem()
}

// Whether this is a glide that she joined to its stem, as in "shya", and so didn't take for large.
fn Place.ends_stem(self) -> Bool {
  @word.signs[@at].is_glide() and @word.signs[@at - 1].stems.any(stem => @before.ends_with(stem))
}

// A glide isn't joined if the sign before it was sounded in full, as in "kiya" for きゃ. After a
// slip in the stem, as in "dha" for しゃ, it's right if it would suit the word's own stem.
fn Place.fits_glide(self, glide: Kana, letters: Str) -> Bool {
  suits_typed = glide.endings_after(@before).has(letters)
  if not @word.signs[@at].is_glide() { return suits_typed }

  lead = @word.signs[@at - 1]
  if lead.spellings.any(spelling => @before.ends_with(spelling)) { return false }
  suits_typed or lead.stems.any(stem => {
    (@before.ends_with(stem) or not @ends_stem()) and glide.endings_after(stem).has(letters)
  })
}

// っ is right if she doubles whatever consonant she reads next. It's also right if she types the
// word's own consonant for it, and then slips on the next sign.
fn Place.fits_doubling(self, letters: Str) -> Bool {
  if doubling_letters(@after).has(letters) { return true }
  if @word.signs[@at] is not :small_tsu { return false }

  next = @word.signs[@at + 1]
  letters.size == 1
    and next.spellings.any(spelling => spelling.starts_with(letters))
    and not (next.spellings + next.stems).any(spelling => @after.starts_with(spelling))
}

// If she misreads the next sign, as in "mimma" for みんな, that's no fault of ん. But m isn't
// listed before a doubled consonant or another ん, so it can't be right there.
fn Place.is_next_read_with_lips(self) -> Bool {
  starts_with_lips(@after) and @after.get(1) is not some('b' | 'p' | 'm')
}

// Whether the next sign is small, or is a large one that she joins to this stem as if it were.
fn Place.is_next_joined(self, stem: Str) -> Bool {
  next = @word.signs.get(@at + 1) else return false
  next.is_glide()
    or (next.glide() is some(glide)
      and glide.endings_after(stem).any(end => @after.starts_with(end)))
}

// Whether this is a large や, ゆ or よ that she joined to the sign before it, as in "byo" for びよ.
fn Place.is_joined(self, letters: Str) -> Bool {
  glide = @word.signs[@at].glide() else return false
  previous = @word.signs.get(@at - 1) else return false
  previous.stems.any(stem => @before.ends_with(stem) and glide.endings_after(stem).has(letters))
}
