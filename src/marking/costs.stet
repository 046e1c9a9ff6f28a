// The cost of giving some letters to a sign, or to none. A less likely mistake costs more.
import ../answer { dont_know }
import ../kana { Kana, doubling_letters, is_vowel }
import ../lookalikes { are_alike }
import ./place { Place }

// What matters is their order. Skipping a sign is likelier than misreading its neighbor, so "kite"
// for きって is a skipped っ. Two misread signs are likelier than a skipped one with leftovers, or
// than one that's two letters off, so "kaki" for あい earns nothing for its last i.
const cost_of_dont_know = 5
const cost_of_overlooking = 8
const cost_of_lookalike = 9
const cost_of_skipping = 10
const cost_of_other_sound = 11
const cost_of_leftover = 14
const cost_of_leftover_in_sound = 15
const cost_of_garbling = 16
const cost_per_extra_typo = 8

pub fn sign_cost(place: Place, letters: Str) -> Int {
  match place.judge(letters) {
    :right => 0
    :skipped if letters == dont_know => cost_of_dont_know
    :skipped if is_easy_to_overlook(place) => cost_of_overlooking
    :skipped => cost_of_skipping
    :mistaken_for(other) if are_alike(place.word.signs[place.at], other) => cost_of_lookalike
    :mistaken_for(_) => cost_of_other_sound
    :garbled => garbled_cost(place, letters)
  }
}

fn garbled_cost(place: Place, letters: Str) -> Int {
  shown = place.word.signs[place.at]

  // A stem doesn't get a whole combined sound, or "shaa" for しゃ would count against し.
  if not shown.is_small() and not is_stem(place) and is_sound(letters) {
    return cost_of_other_sound
  }

  typos = expected(place, shown).map(spelling => edit_distance(spelling, letters)).min()
    else panic("every sign has a spelling")
  cost_of_garbling + cost_per_extra_typo * max(typos - 1, 0)
}

pub fn leftover_cost(letters: Str, splits_sound: Bool) -> Int {
  base = if splits_sound { cost_of_leftover_in_sound } else { cost_of_leftover }
  base + if is_sound(letters) { 0 } else { cost_per_extra_typo * (letters.size - 1) }
}

const all_sounds = Set.of(Kana.all.flat_map(sign => {
  glides = Kana.all.filter(glide => glide.is_glide())
  sign.spellings.map(spelling => "{spelling}") + glides.flat_map(glide => sign.combined_with(glide))
}))

fn is_sound(letters: Str) -> Bool { all_sounds.has(letters) }

// "mitu" for みっつ lacks its っ, and isn't つ read as う. "?u" and "sau" for しゅう lack the ゅ,
// since a ? or a vowel can end a sound, and not the う. "ni" for にほんご stops early, which
// is one slip, so only the last of the signs that it leaves out costs as much as a skip.
fn is_easy_to_overlook(place: Place) -> Bool {
  shown = place.word.signs[place.at]
  shown is :small_tsu
    or (place.word.continues_sound(place.at) and place.before.ends_with(dont_know))
    or (shown.is_glide() and place.before.bytes.last() is some(last) and is_vowel(last))
    or (place.after.is_empty() and place.at < place.word.signs.size - 1)
}

fn is_stem(place: Place) -> Bool {
  place.word.signs.get(place.at + 1) is some(next) and next.is_glide()
}

// What she was probably trying to type, if her letters are a typo.
fn expected(place: Place, sign: Kana) -> List<Text> {
  if sign is :small_tsu {
    return doubling_letters(place.word.signs[place.at + 1].spellings[0])
  }

  if sign.is_glide() { return sign.endings_after(place.before) }
  place.word.spellings_at(place.at)
    + if is_stem(place) { sign.stems.map(stem => "{stem}") } else { [] }
}

// How many typos turn one text into the other. Each adds, removes or replaces a letter, or swaps
// two neighbors.
fn edit_distance(from: [u8], to: [u8]) -> Int {
  if from.is_empty() or to.is_empty() { return from.size + to.size }
  if from[0] == to[0] { return edit_distance(from[1..], to[1..]) }
  added_or_removed = min(edit_distance(from, to[1..]), edit_distance(from[1..], to))
  is_swap = from.get(1) == to[0] and to.get(1) == from[0]
  changed = if is_swap { 2 } else { 1 }
  1 + min(added_or_removed, edit_distance(from[changed..], to[changed..]))
}
