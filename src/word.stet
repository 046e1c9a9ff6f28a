// A word, and the sounds that its signs make together.
import ./kana { Kana }

pub type Word { pub readonly signs: List<Kana>, pub readonly meaning: Text }
  claim @signs.size > 0
  claim every at in 0..@signs.size { is_well_placed(@signs, at) }

// A small sign has a neighbor that it can change.
spec fn is_well_placed(signs: [Kana], at: Int) -> Bool {
  match signs.get(at) {
    some(:small_tsu) => signs.get(at + 1) is some(next) and next.can_be_doubled()
    some(sign) if sign.is_glide() => signs.get(at - 1) is some(lead) and lead.takes_glide()
    else => true
  }
}

// One sign, or two or three that are spelled together, as in きゃ and っちょ. The first spelling is
// the usual one.
pub data Sound { signs: List<Kana>, spellings: List<Text> }

pub type Unreadable = empty | unknown_sign(Char) | misplaced(Kana) | unclosed_quote

pub Unreadable is Shown {
  fn text(self) -> Text {
    match self {
      :empty => "there's no word"
      :unknown_sign(glyph) => "{glyph} isn't one of the signs taught here"
      :misplaced(sign) => "the small {sign} has no sound to change"
      :unclosed_quote => "the word doesn't end with a closing quote"
    }
  }
}

// These end in a は that was once a particle, and is still said as wa.
const words_ending_in_wa: [Str] = [
  "こんにちは", "こんばんは", "では", "それでは", "じつは", "または", "あるいは",
]

pub fn Word.parse(glyphs: Str, meaning: Str = "") -> Word {
  var signs = List<Kana>()
  for glyph in glyphs.chars {
    signs.push(Kana.of(glyph) else fail Unreadable.unknown_sign(glyph))
  }

  if signs.is_empty() { fail Unreadable.empty }

  for at, sign in signs {
    if sign.is_glide() and not (signs.get(at - 1) is some(previous) and previous.takes_glide()) {
      fail Unreadable.misplaced(sign)
    }

    if sign is :small_tsu and not (signs.get(at + 1) is some(next) and next.can_be_doubled()) {
      fail Unreadable.misplaced(sign)
    }
  }

  Word { signs, meaning }
}

pub Word is Shown {
  fn text(self) -> Text { glyphs(@signs) }
}

pub fn glyphs(signs: [Kana]) -> Text { signs.map(sign => "{sign}").join("") }

// Whether the sign at this place is part of the same sound as the one before it.
pub fn Word.continues_sound(self, at: Size) -> Bool {
  @signs.get(at - 1) == :small_tsu or (@signs.get(at) is some(sign) and sign.is_glide())
}

// Besides its own spellings, ん can be m before a sign that closes the lips, and は can be wa at
// the end of a greeting.
pub spec fn Word.can_spell(self, at: Size, letters: [u8]) -> Bool {
  sign = @signs.get(at) else return false
  (any spelling in sign.spellings { spelling.bytes == letters })
    or (sign is :n and letters == "m" and @signs.get(at + 1) is some(next) and next.closes_lips())
    or (sign is :ha and letters == "wa" and at == @signs.size - 1 and @ends_in_wa())
}

fn Word.ends_in_wa(self) -> Bool { words_ending_in_wa.has("{self}") }

pub fn Word.is_said_wa(self, at: Size) -> Bool { at == @signs.size - 1 and @ends_in_wa() }

// The spellings of the sign at this place, when no small sign changes it.
pub fn Word.spellings_at(self, at: Size) -> List<Text> {
  require at < @signs.size
  claim every letters: Text { result.has(letters) == @can_spell(at, letters.bytes) }

  sign = @signs[at]
  var spellings = sign.spellings.map(spelling => "{spelling}")
  next = @signs.get(at + 1)
  if sign is :n and next is some(following) and following.closes_lips() { spellings.push("m") }
  if sign is :ha and next is none and @ends_in_wa() { spellings.insert(0, "wa") }
  spellings
}

// One large sign, which may have a small っ before it and a glide after it.
spec fn is_one_sound(signs: [Kana]) -> Bool {
  match signs {
    [main] => not main.is_small()
    [:small_tsu, main] => main.can_be_doubled()
    [main, glide] | [:small_tsu, main, glide] => main.takes_glide() and glide.is_glide()
    else => false
  }
}

// The sound begins at this sign, and has the spellings that are listed for it there.
spec fn Word.has_sound_at(self, start: Int, sound: Sound) -> Bool {
  0 <= start < @signs.size
    and is_one_sound(sound.signs)
    and sound.spellings
      == if sound.signs.size == 1 { @spellings_at(start) } else { joined_spellings(sound.signs) }
}

pub fn Word.sounds(self) -> List<Sound> {
  claim terminates
  claim never panics
  claim result.flat_map(sound => sound.signs) == @signs
  claim every sound in result { sound.spellings.size > 0 }
  claim every at, sound in result {
    @has_sound_at(result[..at].sum(earlier => earlier.signs.size), sound)
  }

  var sounds = List<Sound>(), start = 0
  while start < @signs.size {
    invariant start == sounds.sum(sound => sound.signs.size)

    // Each sound takes its own glide, so none begins with one.
    invariant start == @signs.size or not @signs[start].is_glide()

    sound = @sound_at(start)
    start += sound.signs.size
    sounds.push(sound)
  }

  sounds
}

fn Word.sound_at(self, start: Size) -> Sound {
  proved require start < @signs.size and not @signs[start].is_glide()
  claim @has_sound_at(start, result)
  claim result.spellings.size > 0
  claim result.signs.size > 0 and start + result.signs.size <= @signs.size
  claim result.signs == @signs[start..start + result.signs.size]
  claim if @signs.get(start + result.signs.size) is some(next) { not next.is_glide() }

  main = if @signs[start] is :small_tsu { start + 1 } else { start }
  end = if @signs.get(main + 1) is some(next) and next.is_glide() { main + 2 } else { main + 1 }
  signs = @signs[start..end]
  spellings = if signs.size == 1 { @spellings_at(start) } else { joined_spellings(signs) }
  Sound { signs, spellings }
}

pub fn Word.usual_spelling(self) -> Text {
  claim never panics
  claim result.bytes == @sounds().flat_map(sound => sound.spellings[0].bytes)

  @sounds().map(sound => sound.spellings[0]).join("")
}

// A combined or doubled sound is spelled the same wherever it stands.
fn joined_spellings(signs: [Kana]) -> List<Text> {
  require signs.size > 1
  claim if is_one_sound(signs) { result.size > 0 }

  proof kana.has_letters(signs[1])
  match signs {
    [:small_tsu, main] => main.spellings.flat_map(spelling => doubled(spelling))
    [:small_tsu, main, glide] => main.combined_with(glide).flat_map(spelling => doubled(spelling))
    [main, glide] => main.combined_with(glide)
    else => panic("these signs aren't joined")
  }
}

fn doubled(spelling: Str) -> List<Text> {
  claim if kana.starts_with_consonant(spelling) { result.size > 0 }

  kana.doubling_letters(spelling).map(letter => "{letter}{spelling}")
}
