// The hiragana signs, and how each is spelled in Latin letters.

// How a sign is made from another one: with two ticks, with a circle, or by writing it small.
pub type Form = plain | voiced(Kana) | circled(Kana) | small(Kana)

// The first spelling is the usual one. A small sign has none, since it only changes a neighbor.
// `stems` is what's left of the spellings before a small ゃ, ゅ or ょ, for the signs that take one.
pub table Kana | glyph: Char | spellings: [Str]   | stems: [Str] = [] | form: Form = :plain {
  a            | 'あ'        | ["a"]
  i            | 'い'        | ["i"]
  u            | 'う'        | ["u"]
  e            | 'え'        | ["e"]
  o            | 'お'        | ["o"]
  ka           | 'か'        | ["ka"]
  ki           | 'き'        | ["ki"]             | ["k"]
  ku           | 'く'        | ["ku"]
  ke           | 'け'        | ["ke"]
  ko           | 'こ'        | ["ko"]
  sa           | 'さ'        | ["sa"]
  shi          | 'し'        | ["shi", "si"]      | ["sh", "s"]
  su           | 'す'        | ["su"]
  se           | 'せ'        | ["se"]
  so           | 'そ'        | ["so"]
  ta           | 'た'        | ["ta"]
  chi          | 'ち'        | ["chi", "ti"]      | ["ch", "t"]
  tsu          | 'つ'        | ["tsu", "tu"]
  te           | 'て'        | ["te"]
  to           | 'と'        | ["to"]
  na           | 'な'        | ["na"]
  ni           | 'に'        | ["ni"]             | ["n"]
  nu           | 'ぬ'        | ["nu"]
  ne           | 'ね'        | ["ne"]
  no           | 'の'        | ["no"]
  ha           | 'は'        | ["ha"]
  hi           | 'ひ'        | ["hi"]             | ["h"]
  fu           | 'ふ'        | ["fu", "hu"]
  he           | 'へ'        | ["he"]
  ho           | 'ほ'        | ["ho"]
  ma           | 'ま'        | ["ma"]
  mi           | 'み'        | ["mi"]             | ["m"]
  mu           | 'む'        | ["mu"]
  me           | 'め'        | ["me"]
  mo           | 'も'        | ["mo"]
  ya           | 'や'        | ["ya"]
  yu           | 'ゆ'        | ["yu"]
  yo           | 'よ'        | ["yo"]
  ra           | 'ら'        | ["ra"]
  ri           | 'り'        | ["ri"]             | ["r"]
  ru           | 'る'        | ["ru"]
  re           | 'れ'        | ["re"]
  ro           | 'ろ'        | ["ro"]
  wa           | 'わ'        | ["wa"]
  wo           | 'を'        | ["wo", "o"]
  n            | 'ん'        | ["n", "nn", "n'"]
  ga           | 'が'        | ["ga"]             | _                 | :voiced(:ka)
  gi           | 'ぎ'        | ["gi"]             | ["g"]             | :voiced(:ki)
  gu           | 'ぐ'        | ["gu"]             | _                 | :voiced(:ku)
  ge           | 'げ'        | ["ge"]             | _                 | :voiced(:ke)
  go           | 'ご'        | ["go"]             | _                 | :voiced(:ko)
  za           | 'ざ'        | ["za"]             | _                 | :voiced(:sa)
  ji           | 'じ'        | ["ji", "zi"]       | ["j", "z"]        | :voiced(:shi)
  zu           | 'ず'        | ["zu"]             | _                 | :voiced(:su)
  ze           | 'ぜ'        | ["ze"]             | _                 | :voiced(:se)
  zo           | 'ぞ'        | ["zo"]             | _                 | :voiced(:so)
  da           | 'だ'        | ["da"]             | _                 | :voiced(:ta)
  di           | 'ぢ'        | ["ji", "di", "zi"] | ["j", "d", "z"]   | :voiced(:chi)
  du           | 'づ'        | ["zu", "du"]       | _                 | :voiced(:tsu)
  de           | 'で'        | ["de"]             | _                 | :voiced(:te)
  do           | 'ど'        | ["do"]             | _                 | :voiced(:to)
  ba           | 'ば'        | ["ba"]             | _                 | :voiced(:ha)
  bi           | 'び'        | ["bi"]             | ["b"]             | :voiced(:hi)
  bu           | 'ぶ'        | ["bu"]             | _                 | :voiced(:fu)
  be           | 'べ'        | ["be"]             | _                 | :voiced(:he)
  bo           | 'ぼ'        | ["bo"]             | _                 | :voiced(:ho)
  pa           | 'ぱ'        | ["pa"]             | _                 | :circled(:ha)
  pi           | 'ぴ'        | ["pi"]             | ["p"]             | :circled(:hi)
  pu           | 'ぷ'        | ["pu"]             | _                 | :circled(:fu)
  pe           | 'ぺ'        | ["pe"]             | _                 | :circled(:he)
  po           | 'ぽ'        | ["po"]             | _                 | :circled(:ho)
  small_ya     | 'ゃ'        | []                 | _                 | :small(:ya)
  small_yu     | 'ゅ'        | []                 | _                 | :small(:yu)
  small_yo     | 'ょ'        | []                 | _                 | :small(:yo)
  small_tsu    | 'っ'        | []                 | _                 | :small(:tsu)
}

pub Kana is Shown {
  fn text(self) -> Text { "{@glyph}" }
}

const by_glyph = Map.of(Kana.all, sign => (sign.glyph, sign))

pub fn Kana.of(glyph: Char) -> Kana? { by_glyph.get(glyph) }

// A sign is saved as its glyph.
pub Kana is FromText {
  fn read(text: Str) -> Kana? {
    [glyph] = text.char_list() else return none
    Kana.of(glyph)
  }
}

pub fn Kana.is_small(self) -> Bool { @form is :small(_) }

// A glide is a small ゃ, ゅ or ょ, which takes the place of the vowel before it.
pub fn Kana.is_glide(self) -> Bool { self is :small_ya | :small_yu | :small_yo }

// The small form of や, ゆ or よ.
pub fn Kana.glide(self) -> Kana? {
  match self {
    :ya => :small_ya
    :yu => :small_yu
    :yo => :small_yo
    else => none
  }
}

pub fn Kana.takes_glide(self) -> Bool { not @stems.is_empty() }

// Whether a small っ can come before this sign.
pub fn Kana.can_be_doubled(self) -> Bool {
  not (@is_small() or self is :a | :i | :u | :e | :o | :wo | :n)
}

// ん sounds like m before such a sign.
pub fn Kana.closes_lips(self) -> Bool { @spellings.any(spelling => starts_with_lips(spelling)) }

pub fn starts_with_lips(letters: Str) -> Bool { letters.get(0) is some('b' | 'p' | 'm') }

// How a glide is spelled after these letters. Its y is already heard in sh, ch and j.
pub fn Kana.endings_after(self, letters: Str) -> List<Text> {
  require @is_glide()

  vowel = match self {
    :small_ya => "a"
    :small_yu => "u"
    else => "o"
  }

  if letters.ends_with("sh") or letters.ends_with("ch") { return [vowel] }
  if letters.ends_with("j") { [vowel, "y{vowel}"] } else { ["y{vowel}"] }
}

pub fn Kana.combined_with(self, glide: Kana) -> List<Text> {
  claim if @takes_glide() { result.size > 0 and result[0].starts_with(@stems[0]) }

  @stems.flat_map(stem => glide.endings_after(stem).map(ending => "{stem}{ending}"))
}

pub fn is_vowel(letter: u8) -> Bool { letter is 'a' | 'i' | 'u' | 'e' | 'o' }

// How a small っ is spelled before these letters.
pub fn doubling_letters(letters: Str) -> List<Text> {
  if letters.starts_with("ch") { return ["t", "c"] }
  if starts_with_consonant(letters) { ["{Char(letters[0])}"] } else { [] }
}

pub fn starts_with_consonant(letters: Str) -> Bool {
  letters.get(0) is some(first) and first.is_letter() and not is_vowel(first)
}

// A large sign has a spelling, and there's a consonant to double wherever a っ can come.
fn Kana.is_complete(self) -> Bool {
  (@is_small() or @spellings.size > 0)
    and (not @can_be_doubled() or starts_with_consonant(@spellings[0]))
    and (not @takes_glide() or starts_with_consonant(@stems[0]))
}

// The build goes through the table, so that the proof needn't.
const is_table_complete: Bool = Kana.all.all(sign => sign.is_complete())

pub proof fn has_letters(sign: Kana) {
  claim sign.is_complete()

  prove is_table_complete
}
