// The order in which signs are introduced.
import ./kana { Kana }
import ./progress { Progress }
import ./word { Word }

// She can't read the word now, but could if she met this one sign.
pub spec fn unlocks(sign: Kana, word: Word, progress: Progress) -> Bool {
  not progress.can_read(word)
    and every needed in word.signs { needed == sign or progress.has_met(needed) }
}

pub spec fn gain(sign: Kana, words: [Word], progress: Progress) -> Int {
  words.count(word => unlocks(sign, word, progress))
}

// `nearness` settles ties, and finds a way forward when no sign unlocks anything by itself. Each
// word that needs the sign adds to it, and adds more the fewer other signs it needs.
data Prospect { sign: Kana, unlocked: Int = 0, nearness: F64 = 0.0 }

// Returns none when every word can be read. A sign that no word has is never introduced.
pub fn next_sign(words: [Word], progress: Progress) -> Kana? {
  claim (result is none) == words.all(word => progress.can_read(word))
  claim if result is some(chosen) {
    not progress.has_met(chosen) and words.any(word => word.signs.has(chosen))
  }

  claim if result is some(chosen) {
    every other: Kana {
      gain(other, words, progress) <= gain(chosen, words, progress)
    }
  }

  var best: Prospect? = none
  for at, sign in Kana.all {
    invariant every earlier in Kana.all[..at] {
      if is_wanted(earlier, words, progress) {
        best is some(leader) and gain(earlier, words, progress) <= leader.unlocked
      }
    }

    invariant if best is some(leader) {
      is_wanted(leader.sign, words, progress)
        and leader.unlocked == gain(leader.sign, words, progress)
    }

    candidate = prospect(sign, words, progress) else continue
    if best is some(leader) and not candidate.beats(leader) { continue }
    best = candidate
  }

  // So the loop has tried every sign.
  prove every sign: Kana { Kana.all[Int(sign)] == sign }

  best?.sign
}

spec fn is_wanted(sign: Kana, words: [Word], progress: Progress) -> Bool {
  not progress.has_met(sign) and any word in words { word.signs.has(sign) }
}

fn prospect(sign: Kana, words: [Word], progress: Progress) -> Prospect? {
  claim (result is not none) == is_wanted(sign, words, progress)
  claim if result is some(found) {
    found.sign == sign and found.unlocked == gain(sign, words, progress)
  }

  claim if result is none { gain(sign, words, progress) == 0 }

  if progress.has_met(sign) or not words.any(word => word.signs.has(sign)) { return none }

  var found = Prospect { sign }
  for word in words {
    if not word.signs.has(sign) { continue }
    others = other_signs_needed(sign, word, progress)
    if others == 0 { found.unlocked += 1 }
    found.nearness += 1.0 / F64(others + 1).powi(3)
  }

  found
}

// A sign that the word repeats needs only one lesson, so it counts once.
fn other_signs_needed(sign: Kana, word: Word, progress: Progress) -> Size {
  claim (result == 0) == every other in word.signs { other == sign or progress.has_met(other) }

  var needed = List<Kana>()
  for other in word.signs {
    if other != sign and not progress.has_met(other) { _ = needed.push_unique(other) }
  }

  needed.size
}

fn Prospect.beats(self, other: Prospect) -> Bool {
  @unlocked > other.unlocked or (@unlocked == other.unlocked and @nearness > other.nearness)
}
