// Finds two swapped letters in an answer that's otherwise right.
import ./word { Sound }

// Returns where the first of the two letters is. They're neighbors, and in the same sound.
pub fn find_swap(sounds: [Sound], answer: [u8]) -> Size? {
  // For each way to spell the sounds so far, this has where it ends, and its swap if it has one.
  var ways = Set<(Size, Size?)>()
  _ = ways.add((0, none))
  for sound in sounds {
    for (start, swap_at) in replace(edit ways, Set()) {
      for spelling in sound.spellings {
        end = start + spelling.size
        letters = answer.slice(start, end) else continue
        if letters == spelling.bytes {
          _ = ways.add((end, swap_at))
        } else if swap_at is none and swap_between(letters, spelling) is some(offset) {
          _ = ways.add((end, start + offset))
        }
      }
    }
  }

  if ways.has((answer.size, none)) { return none }
  (_, swap_at) = try ways.keys().first_where(((end, _)) => end == answer.size)
  swap_at
}

fn swap_between(letters: [u8], spelling: [u8]) -> Size? {
  for at in 0..letters.size - 1 {
    if swapped(letters, at) == spelling { return at }
  }

  none
}

// Swaps the letter at this place with the next.
pub fn swapped(letters: [u8], at: Size) -> List<u8> {
  var changed = copy letters
  changed.swap(at, at + 1)
  changed
}
