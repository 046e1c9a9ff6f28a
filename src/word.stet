// A word, and the sounds that its signs make together.
import ./kana { Kana }

// Every small sign in a Word has a neighbor that it can change.
pub type Word { pub readonly signs: List<Kana>, pub readonly meaning: Text }

// One sign, or two or three that are spelled together, as in きゃ and っちょ. The first spelling is
// the usual one.
pub data Sound { signs: List<Kana>, spellings: List<Text> }

pub type Unreadable = empty | unknown_sign(Char) | misplaced(Kana)

pub Unreadable is Shown {
  fn text(self) -> Text {
    match self {
      :empty => "there's no word"
      :unknown_sign(glyph) => "{glyph} isn't one of the signs taught here"
      :misplaced(sign) => "the small {sign} has no sound to change"
    }
  }
}

// These end in a は that was once a particle, and is still said as wa.
const words_ending_in_wa: [Str] = [
  "こんにちは", "こんばんは", "では", "それでは", "じつは", "または", "あるいは",
]

pub fn Word.parse(glyphs: Str, meaning: Str = "") -> Word {
  var signs = List<Kana>()
  for glyph in glyphs.chars {
    signs.push(Kana.of(glyph) else fail Unreadable.unknown_sign(glyph))
  }

  if signs.is_empty() { fail Unreadable.empty }

  for at, sign in signs {
    if sign.is_glide() and not (signs.get(at - 1) is some(previous) and previous.takes_glide()) {
      fail Unreadable.misplaced(sign)
    }

    if sign is :small_tsu and not (signs.get(at + 1) is some(next) and next.can_be_doubled()) {
      fail Unreadable.misplaced(sign)
    }
  }

  Word { signs, meaning }
}

pub Word is Shown {
  fn text(self) -> Text { glyphs(@signs) }
}

pub fn glyphs(signs: [Kana]) -> Text { signs.map(sign => "{sign}").join("") }

// The spellings of the sign at this place, when no small sign changes it.
pub fn Word.spellings_at(self, at: Size) -> List<Text> {
  sign = @signs[at]
  var spellings = sign.spellings.map(spelling => "{spelling}")
  next = @signs.get(at + 1)
  if sign is :n and next is some(following) and following.closes_lips() { spellings.push("m") }
  if sign is :ha and next is none and words_ending_in_wa.has("{self}") { spellings.insert(0, "wa") }
  spellings
}

pub fn Word.sounds(self) -> List<Sound> {
  var sounds = List<Sound>(), start = 0
  while start < @signs.size {
    is_doubled = @signs[start] is :small_tsu
    main = if is_doubled { start + 1 } else { start }
    var spellings = @spellings_at(main), end = main + 1
    if @signs.get(end) is some(glide) and glide.is_glide() {
      spellings = @signs[main].combined_with(glide)
      end += 1
    }

    if is_doubled {
      spellings = spellings.flat_map(spelling => doubled(spelling))
    }

    sounds.push(Sound { signs: copy @signs[start..end], spellings })
    start = end
  }

  sounds
}

pub fn Word.usual_spelling(self) -> Text { @sounds().map(sound => sound.spellings[0]).join("") }

fn doubled(spelling: Str) -> List<Text> {
  kana.doubling_letters(spelling).map(letter => "{letter}{spelling}")
}
