// Keeps two swapped letters of one sign from counting against another.
//
// Each sign is judged by the letters beside it, so a swap can mislead both the search and the
// marks: "ihyo" for ひよ ends like ひょ. No cost for a swap would mend that, and still leave "ahsi"
// for あし an extra h.
import ../answer { Answer, is_right }
import ../kana { Kana }
import ../marks { Mark }
import ../word { Sound, Word, glyphs }
import ./search { Cut, cheapest_cuts, is_division }

// Returns none unless the answer is right but for two swapped letters of one sign, and that's
// likelier than what `marks` says of it.
pub fn likelier_cuts(word: Word, answer: Answer, marks: [Mark]) -> List<Cut>? {
  claim if result is some(found) { is_division(found, word, answer) }

  swap_at = try find_swap(word.sounds(), answer)
  is_blameless = marks.all(mark => mark.reading is :right)
  if is_blameless or is_one_misreading(marks, answer) { return none }
  cut_around_swap(word, answer, swap_at)
}

// The previous sign's letters, or none of them if they're swapped. Those are no guide to this sign:
// "ih" for ひ doesn't end in a stem that よ could join.
pub fn typed_before(word: Word, typed: [Text], at: Size) -> Str {
  previous = word.signs.get(at - 1) else return ""
  letters = typed[at - 1]
  is_backward = letters.size == 2
    and (previous.spellings + previous.stems).any(own => own.bytes == swapped(letters, 0))
  if is_backward { "" } else { letters }
}

// Whether she mistook or missed just one sign, and her answer is right for the word that she saw.
fn is_one_misreading(marks: [Mark], answer: Answer) -> Bool {
  if marks.count(mark => mark.reading is not :right) != 1 { return false }

  var signs = List<Kana>()
  for mark in marks {
    match mark.reading {
      :right => signs.push(mark.sign)
      :mistaken_for(other) => signs.push(other)
      :skipped => {}
      :garbled => return false
    }
  }

  seen = Word.parse(glyphs(signs)) catch _ { return false }
  is_right(seen.sounds(), answer)
}

// Cuts the answer where the one that she meant would be cut. Returns none if the two letters belong
// to different signs.
fn cut_around_swap(word: Word, answer: Answer, swap_at: Size) -> List<Cut>? {
  claim if result is some(found) { is_division(found, word, answer) }

  meant = swapped(answer, swap_at).utf8_lossy()
  cuts = cut_at_same_places(answer, cheapest_cuts(word, meant))
  var end = 0
  for at, cut in cuts {
    end += cut.letters.size
    if end == swap_at + 1 { return none }
    if end != swap_at + 2 { continue }

    // "tus" for つ is also tu and an extra letter, which counts against no sign.
    (own, extra) = (cut.letters[..cut.letters.size - 1], cut.letters[cut.letters.size - 1..])
    if word.signs[at].spellings.has(own) {
      halves = [Cut { ..cut, letters: own }, Cut { letters: extra, is_leftover: true }]
      return cuts[..at] + halves + cuts[at + 1..]
    }
  }

  cuts
}

fn cut_at_same_places(answer: Answer, others: [Cut]) -> List<Cut> {
  require others.sum(cut => cut.letters.size) == answer.size
  claim result.flat_map(cut => cut.letters.bytes) == answer.bytes
  claim result.count(cut => not cut.is_leftover) == others.count(cut => not cut.is_leftover)

  var cuts = List<Cut>(), start = 0
  for done, other in others {
    invariant start == others[..done].sum(cut => cut.letters.size) and 0 <= start <= answer.size
    invariant cuts.flat_map(cut => cut.letters.bytes) == answer.bytes[..start]

    end = start + other.letters.size
    cuts.push(Cut { letters: answer[start..end], is_leftover: other.is_leftover })
    start = end
  }

  cuts
}

// Returns where the first of the two letters is. They're neighbors, and in the same sound.
fn find_swap(sounds: [Sound], answer: [u8]) -> Size? {
  // For each way to spell the sounds so far, this has where it ends, and its swap if it has one.
  var ways = Set<(Size, Size?)>()
  _ = ways.add((0, none))
  for sound in sounds {
    for (start, swap_at) in replace(edit ways, Set()) {
      for spelling in sound.spellings {
        end = start + spelling.size
        letters = answer.slice(start, end) else continue
        if letters == spelling.bytes {
          _ = ways.add((end, swap_at))
        } else if swap_at is none and swap_between(letters, spelling) is some(offset) {
          _ = ways.add((end, start + offset))
        }
      }
    }
  }

  if ways.has((answer.size, none)) { return none }
  (_, swap_at) = try ways.keys().first_where(((end, _)) => end == answer.size)
  swap_at
}

fn swap_between(letters: [u8], spelling: [u8]) -> Size? {
  for at in 0..letters.size - 1 {
    if swapped(letters, at) == spelling { return at }
  }

  none
}

// Swaps the letter at this place with the next.
fn swapped(letters: [u8], at: Size) -> List<u8> {
  var changed = copy letters
  changed.swap(at, at + 1)
  changed
}
